// Runs calls on simulated threads, and checks that taking turns could have given their answers.

import cores
import logfs { Problem, Refusal, Volume }
import random { Rng }
import logfs/crashes { History }
import logfs/memory { Memory }
import ../model { Step, Tree }
import ./recovery { check_power_failure, recover_tree }
import ./steps { attempt, attempt_batch, current_tree }

pub type Request = change(Step) | batch(List<Step>) | load(Text) | list(Text) | look_for(Text)

type Answer =
  | done
  | batched(Refusal?)
  | loaded(List<u8>)
  | listed(List<Text>)
  | found(Bool)
  | refused(Problem)

// `start` and `end` count the memory's steps.
data Call { request: Request, answer: Answer, start: Size, end: Size }

fn call(request: Request) -> Call {
  start = History.steps()
  answer: Answer = match request {
    :change(step) => if attempt(step) is some(problem) { :refused(problem) } else { :done }
    :batch(steps) => :batched(attempt_batch(steps))
    :look_for(path) => :found(logfs.kind_of(path) is not none)
    :load(path) => Answer.loaded(logfs.load(path)) catch problem { :refused(problem) }
    :list(path) => Answer.listed(logfs.list(path)) catch problem { :refused(problem) }
  }

  Call { request, answer, start, end: History.steps() }
}

fn Tree.answer(edit self, request: Request) -> Answer {
  match request {
    :change(step) => if @attempt(step) is some(problem) { :refused(problem) } else { :done }
    :batch(steps) => :batched(@attempt_batch(steps))
    :look_for(path) => :found(@items.has(path))
    :load(path) => Answer.loaded(@contents(path)) catch problem { :refused(problem) }
    :list(path) => Answer.listed(@names(path)) catch problem { :refused(problem) }
  }
}

// A point that the model reaches by taking turns: how many of each thread's calls it has made.
data Point { made: List<Int>, tree: Tree }

// Every point that the model can reach while giving the answers that the threads got.
fn reachable(first: Tree, threads: [List<Call>]) -> List<Point> {
  var points: List<Point> = [Point { made: List.filled(threads.size, 0), tree: first }], next = 0
  while next < points.size {
    for n, calls in threads {
      var point = copy points[next]
      call = calls.get(point.made[n]) else continue
      is_too_early = point.misses_call_by(threads, call.start - 1)
      if is_too_early or point.tree.answer(call.request) != call.answer { continue }
      point.made[n] += 1
      points.push_unique(point)
    }

    next += 1
  }

  points
}

// Whether a point leaves out some call that had returned by step `at`.
fn Point.misses_call_by(self, threads: [List<Call>], at: Int) -> Bool {
  for n, calls in threads {
    if calls[@made[n]..].any(call => call.end <= at) { return true }
  }

  false
}

// The shorter a run is, the more orders are tried. So a race's crashes are shared among this many.
const crash_stride = 4

// Runs each list of requests on its own thread. Their answers, the tree that they leave and the
// tree after a crash at any step all have to be ones that taking turns could give.
pub fn check_race(setup: [Step], scripts: [List<Request>]) {
  first_crash = each(0..crash_stride)
  with Memory, History = crashes.new(32) {
    logfs.format()
    with Volume = logfs.mount() {
      for step in setup { expect attempt(step) is none }
      first = current_tree()
      History.forget()
      threads = simulate(only: [], () => cores.map(scripts, script => script.map(call)))

      points = reachable(first, threads)
      for at in first_crash..=History.steps() by crash_stride {
        found = recover_tree(History.image_after(at, :torn(at)))
        expect points.any(point => point.tree == found and not point.misses_call_by(threads, at))
      }

      check_power_failure()
    }
  }
}

pub fn random_request(edit rng: Rng) -> Request {
  paths: List<Text> = ["/a/x", "/a/y", "/b/x"]
  path = paths[rng.below(3)]
  match rng.below(9) {
    0..=1 => :change(:save(path, rng.bytes([5, 1000, 5000][rng.below(3)])))
    2 => :change(:create(path, rng.bytes(5)))
    3 => :change(:remove(path))
    4..=6 => :change(:rename(path, paths[rng.below(3)]))
    else => :load(path)
  }
}
