// What the timed programs in this folder share. It has no main, so it isn't run itself.

import cassette { Miss }

// One replay that's being timed. Its name is in all that it prints or fails with.
pub type Timer { name: Text, limit: Duration, started: MonotonicTime }

pub data TooSlow { name: Text, limit: Duration }

// `number` says which request got the reply, which is cut short if it's long.
pub data WrongReply { name: Text, number: Int, reply: Text }
pub data NotRefused { name: Text }

const shown_reply_size = 200

pub fn Timer.start(name: Str, limit: Duration) -> Timer {
  Timer { name, limit, started: Clock.monotonic() }
}

// Checks the time too, so that a slow replay stops at its limit and doesn't run on for minutes.
pub fn Timer.check_reply<Reply: Equal + Shown>(self, number: Int, reply: Reply, expected: Reply) {
  if reply != expected {
    fail WrongReply { name: @name, number, reply: "{reply}".first_bytes(shown_reply_size) }
  }

  @check_time()
}

pub fn Timer.finish(self) {
  @check_time()
  Console.print("{@name}: {@elapsed()}")
}

// Ends with a request that has to be refused. It's timed apart, since a miss looks at every entry.
pub fn Timer.finish_with_miss<Reply: Owned>(self, answer: fn() -> Reply fails Miss) {
  before = @elapsed()
  _ = answer() catch _ {
    @check_time()
    Console.print("{@name}: {before}, and {@elapsed() - before} for a miss")
    return
  }

  fail NotRefused { name: @name }
}

fn Timer.check_time(self) {
  if @elapsed() > @limit { fail TooSlow { name: @name, limit: @limit } }
}

fn Timer.elapsed(self) -> Duration { Clock.monotonic() - @started }
