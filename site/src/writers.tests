import ./map/founding { Founding }
import ./rules/treaties { Treaties }

fn after_writing(take treaties: Treaties, seconds: Int) -> Post {
  atlas = Founding(1).atlas
  var writers = Writers(1), post = Post(treaties)
  for _ in 0..seconds * ticks_per_second {
    writers.step(edit post, atlas)
    _ = post.step(atlas.timetable)
  }

  post
}

test "the mail flows steadily, and nobody writes to themselves" {
  post = after_writing(Founding(1).treaties, 60)
  expect 1200 < post.posted < 1800 and 100 < post.traveling() < 300 and post.held() == 0
  expect post.letters.all(letter => letter.envelope.sender != letter.envelope.addressee)
}

test "with no treaties, held mail piles up only to a limit" {
  set_time_limit(2m)
  post = after_writing(Treaties(), 300)
  var counts = Map<(Office, Office), Int>()
  for letter in post.letters {
    counts.get_or_insert((letter.envelope.sender, letter.envelope.addressee), 0) += 1
  }

  expect post.held() == post.posted and counts.values().max() == 6
}
