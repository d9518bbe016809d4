// Adding, removing and listing skips, and what the stack says of them.

import stepper { NothingToSkip, Session, Skip }
import ./samples { Build, callback, session_at, stack_of }

fn skipped_frames(session: Session) -> List<Bool> { session.stack().map(frame => frame.is_skipped) }

test "a skip that covers nothing fails with its name" {
  var session = Session(callback(each(Build.all)))
  for name in ["eac", "app.c", "lib/", ""] {
    expect session.add_skip(:function(name)) fails NothingToSkip { name }
  }

  for name in ["algo.h", "lib", "li/", "lib/algo", "lib/algo.h/", "each", "/", ""] {
    expect session.add_skip(:file(name)) fails NothingToSkip { name }
    expect session.remove_skip(:file(name)) fails NothingToSkip { name }
  }

  session.remove_skip(:function("each"))
  expect session.skips().is_empty()
}

test "skips are listed once each, in the order added" {
  var session = Session(callback(each(Build.all)))
  skips: List<Skip> = [:function("each"), :file("lib/algo.h"), :file("lib/")]
  for index in [0, 1, 0, 2] { session.add_skip(skips[index]) }
  expect session.skips() == skips

  session.remove_skip(skips[0])
  session.remove_skip(skips[0])
  session.add_skip(skips[0])
  expect session.skips() == [skips[1], skips[2], skips[0]]
}

test "a frame is skipped while any skip covers it, and prints as before" {
  var session = session_at(callback(each(Build.all)), "app.c", 20)
  printed = stack_of(session)
  session.add_skip(:file("lib/"))
  session.add_skip(:function("each"))
  expect skipped_frames(session) == [false, true, false] and stack_of(session) == printed

  session.remove_skip(:file("lib/"))
  session.add_skip(:file("app.c"))
  expect skipped_frames(session) == [true, true, true]

  session.remove_skip(:function("each"))
  expect skipped_frames(session) == [true, false, true]

  session.remove_skip(:file("app.c"))
  expect skipped_frames(session) == [false, false, false] and stack_of(session) == printed
}

test "a folder covers the folders inside it" {
  var image = callback(each(Build.all))
  image.scopes[1].file = "lib/detail/algo.h"
  image.scopes[0].file = "src/lib/main.c"
  var session = session_at(image, "app.c", 20)
  session.add_skip(:file("lib/"))
  expect skipped_frames(session) == [false, true, false]
}
