import ./map/founding { Founding }
import ./rules/treaties { Treaties, Treaty }

fn after_writing(take treaties: Treaties, seconds: Int) -> Post {
  atlas = Founding(1).atlas
  var writers = Writers(1), post = Post(treaties)
  for _ in 0..seconds * ticks_per_second {
    writers.step(edit post, atlas)
    _ = post.step(atlas.timetable)
  }

  post
}

test "the mail flows steadily, and nobody writes to themselves" {
  post = after_writing(Founding(1).treaties, 60)
  expect 1200 < post.posted < 1800 and 100 < post.traveling() < 300 and post.held() == 0
  expect post.letters.all(letter => letter.envelope.sender != letter.envelope.addressee)
}

test "with no treaties, held mail piles up only to a limit" {
  set_time_limit(2m)
  post = after_writing(Treaties(), 300)
  var counts = Map<(Office, Office), Int>()
  for letter in post.letters {
    counts.get_or_insert((letter.envelope.sender, letter.envelope.addressee), 0) += 1
  }

  expect post.held() == post.posted and counts.values().max() == 6
}

test "followed mail is posted twice a second until 24 are held, and again when they've set out" {
  (atlas, followed) = (Founding(1).atlas, Pair { from: 3, to: 8 })
  var post = Post(Treaties())
  for ticks in 1..=5 * ticks_per_second { keep_up(edit post, followed, ticks) }
  expect post.posted == 10

  for ticks in 1..=60 * ticks_per_second { keep_up(edit post, followed, ticks) }
  expect post.posted == 24 and post.letters.all(letter => followed.matches(letter.envelope))

  // Neither the other direction nor the letters that are traveling count toward the limit.
  keep_up(edit post, followed.reversed(), 0)
  post.set_treaties(Treaties().amended(Treaty { first: 3, second: 8, role: :equal }))
  post.spread_news()
  _ = post.step(atlas.timetable)
  keep_up(edit post, followed, 0)
  expect (post.posted, post.traveling(), post.held()) == (26, 25, 1)
}
