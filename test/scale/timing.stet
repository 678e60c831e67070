// Checks answers, and times work against a limit.
part of scale

const time_limit = 60s

data Wrong { what: Text }

fn ensure(holds: Bool, what: Str) {
  if not holds { fail Wrong { what } }
}

fn timed<E>(title: Str, limit: Duration = time_limit, work: fn() fails E) {
  start = Clock.monotonic()
  work()
  taken = Clock.monotonic() - start
  Console.print("{taken.ms().with_commas().pad_start(6)} ms  {title}")
  ensure(taken < limit, "too slow: {title}")
}

// What should become of each choice in a batch, and how long the batch may take.
table Outcome | limit: Duration {
  made        | 10s
  refused     | 1s
}

// Gives up once the time is over, since choices that are too slow take many minutes in all.
fn timed_choices(
  title: Str,
  edit heap: FactHeap<Int>,
  choices: [Choice],
  outcome: Outcome = :made,
) {
  deadline = Clock.monotonic() + outcome.limit
  timed(title, () => {
    for at, choice in choices {
      ensure(Clock.monotonic() < deadline, "only {at} were {outcome.name} in time: {title}")
      match outcome {
        :made => heap.choose(choice.conclusion, choice.premises)
        :refused => refuse_circle(edit heap, choice)
      }
    }
  })
}

fn refuse_circle(edit heap: FactHeap<Int>, choice: Choice) {
  heap.choose(choice.conclusion, choice.premises) catch :circular(_) { return }
  ensure(false, "the circle is refused")
}
