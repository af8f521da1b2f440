// The people who write the letters. Each country fills one mailbag at a time, for one addressee, so
// its stamps set out in little trains.
import random { Rng }
import ./map/atlas { Atlas }
import ./rules/letters { ticks_per_second }
import ./rules/pairs { Pair }
import ./rules/post { Post }
import ./rules/treaties { Office, office_count }

const ticks_between_letters = 20

// People stop writing to a country once this many of their letters to it are held. Without a limit,
// a stranded page would fill with mail for ever.
const most_held = 6

// `wait` is the number of ticks until the next letter.
data Bag { addressee: Office, letters_left: Int = 0, wait: Int }

pub type Writers { bags: List<Bag>, rng: Rng }

pub fn Writers.new(seed: Int) -> Writers {
  Writers {
    bags: List.filled_by(office_count, office => Bag { addressee: office, wait: office * 13 }),
    rng: random.new(seed),
  }
}

pub fn Writers.step(edit self, edit post: Post, atlas: Atlas) {
  claim only_adds(old post, post)
  claim every pair: Pair {
    held(old post, pair) <= held(post, pair) <= max(held(old post, pair), 6)
  }

  claim every pair: Pair {
    if has_posted(old post, post, pair) { held(old post, pair) < 6 }
  }

  for sender, edit bag in @bags {
    bag.wait -= 1
    if bag.wait > 0 { continue }
    if bag.letters_left == 0 {
      bag = next_bag(edit @rng, sender, atlas)
    } else {
      write(edit post, Pair { from: sender, to: bag.addressee }, most_held)
      bag.letters_left -= 1
      bag.wait = ticks_between_letters
    }
  }
}

// About half of all mail is for next door.
fn next_bag(edit rng: Rng, sender: Office, atlas: Atlas) -> Bag {
  is_local = rng.chance(0.5)
  var addressees = List<Office>()
  for other in 0..office_count {
    if other != sender and atlas.are_next_door(sender, other) == is_local { addressees.push(other) }
  }

  Bag {
    addressee: rng.choice(addressees) else (sender + 1) % office_count,
    letters_left: rng.between(4, 7),
    wait: rng.between(ticks_per_second, 4 * ticks_per_second),
  }
}

// The mail that's being followed is a steady stream, so that its whole route can be seen.
pub fn keep_up(edit post: Post, followed: Pair, ticks: Int) {
  claim only_adds(old post, post)

  // It posts one of those letters every half second, unless 24 are held.
  spec is_due = ticks % 30 == 0 and held(old post, followed) < 24
  claim post.letters.size == old post.letters.size + (if is_due { 1 } else { 0 })
  claim held(post, followed) == held(old post, followed) + (if is_due { 1 } else { 0 })

  if ticks % (ticks_per_second / 2) == 0 { write(edit post, followed, 4 * most_held) }
}

// Posts a letter, unless `limit` like it are held already.
fn write(edit post: Post, pair: Pair, limit: Int) {
  waiting = post.letters.count(letter => letter.stage == :held and pair.matches(letter.envelope))
  if waiting < limit { post.send(pair.from, pair.to) }
}

// Whether nothing has happened to the post but that letters have been posted.
spec fn only_adds(before: Post, after: Post) -> Bool {
  identical(after.treaties, before.treaties)
    and identical(after.routes, before.routes)
    and after.purses == before.purses
    and after.delivered == before.delivered
    and after.letters.size >= before.letters.size
    and after.letters[..before.letters.size] == before.letters[..]
}

// How many letters from the one country to the other are held, at any office.
pub spec fn held(post: Post, pair: Pair) -> Int {
  post.letters.count(letter => {
    letter.stage == :held
      and letter.envelope.sender == pair.from
      and letter.envelope.addressee == pair.to
  })
}

// Whether the post has a letter from the one country to the other that was posted since `before`.
pub spec fn has_posted(before: Post, after: Post, pair: Pair) -> Bool {
  any letter in after.letters {
    letter.envelope.serial >= before.posted
      and letter.envelope.sender == pair.from
      and letter.envelope.addressee == pair.to
  }
}
