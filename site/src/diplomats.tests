import ./map/founding { Founding }

test "left alone, the diplomats keep changing things, but most mail gets through most of the time" {
  set_time_limit(2m)
  page = each(1..=4)
  Founding { atlas, treaties, shortcut } = Founding(page)
  var diplomats = Diplomats(page, shortcut), post = Post(treaties), whole = 0, longest_outage = 0
  var outage = 0
  for _ in 0..100 {
    treaty = diplomats.propose(post, atlas) else panic("they always have something to do")
    expect post.treaties.role(treaty.first, treaty.second) != treaty.role
    post = Post(post.treaties.amended(treaty))
    outage = if post.routes.stranded_pairs() == 0 { 0 } else { outage + 1 }
    if outage == 0 { whole += 1 }
    longest_outage = max(longest_outage, outage)
    expect 18 <= post.treaties.list().size <= 34
  }

  expect 40 < whole < 90 and longest_outage <= 6
}
