// Works on several files at once, with a limited number of workers.
import cores
import tasks
import ./refusals { Refusal }

pub type WorkerCount = Int where it >= 1

pub type Outcome<T> = done(T) | refused(Refusal)

// Does the work for every file. A worker that failed would cancel the others, and then timing would
// decide which of two bad files gets reported. So each returns its refusal as an outcome.
pub inline fn try_each<T: Copy + Owned>(
  names: [Text],
  workers: WorkerCount,
  work: concurrent fn(Str) -> T fails Refusal,
) -> List<Outcome<T>> {
  tasks.map(names, max_tasks: workers, name => Outcome<T>.done(work(name)) catch e { :refused(e) })
}

// Returns each file's result, or fails with the first refusal among them.
pub inline fn results<T: Copy + Owned>(outcomes: [Outcome<T>]) -> List<T> {
  outcomes.map(outcome => match outcome {
    :done(value) => value
    :refused(refusal) => fail refusal
  })
}

// Tasks share one core, so a worker does its heavy work elsewhere, and leaves this core to the
// bookkeeper.
pub inline fn on_another_core<R: Copy + Owned, E: Copy>(work: pure fn() -> R fails E) -> R fails E {
  cores.compute(work) else panic("nothing cancels a worker")
}
