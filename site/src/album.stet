// What the browser keeps. Its storage has no lock, so each page and each commemorative has a key of
// its own, and no tab ever writes back what it has read.
import json { Json }
import page { StorageArea }
import storage
import widgets/toasts
import ./commemoratives { Commemorative }
import ./leaf { Leaf }

var has_warned = false

// Returns false if the browser refuses, which the player is told the first time.
fn keep(area: StorageArea, key: Str, text: Str) -> ignorable Bool {
  claim Storage.set(area, key, some(text)) returned result
  claim if not result { warn called }

  is_kept = Storage.set(area, key, text)
  if not is_kept { warn() }
  is_kept
}

fn warn() {
  if @has_warned { return }
  @has_warned = true
  toasts.show(
    "The album can't be kept in this browser. What you do now lasts only until you reload or leave.",
    kind: :warning,
    duration: 0s,
  )
}

// ## Commemoratives

const mounts = "album/commemorative/"

data Mount { issue: Commemorative }
Mount is Json { is_saved = true }

pub var collected = Set.of(mounted())
live other_tabs = storage.watch(mounts, on.outside_change: add_mounted())

fn mounted() -> List<Commemorative> {
  Commemorative.all.filter_map(issue => {
    json.try_decode<Mount>(try Storage.get(:local, mounts + issue.name))?.issue
  })
}

fn add_mounted() {
  for issue in mounted() { @collected.add(issue) }
}

pub fn collect(issue: Commemorative) {
  @collected.add(issue)
  keep(:local, mounts + issue.name, json.encode(Mount { issue }))
}

// ## Pages

// A leaf that the browser refused, and the text that it should have replaced. If that text changes,
// another tab has changed the page since.
data LooseLeaf { leaf: Leaf, replacing: Text? }

var loose_leaves = Map<Int, LooseLeaf>()

fn leaf_key(page: Int) -> Text { "album/page/{page}" }

pub fn leaf(page: Int) -> Leaf? {
  stored = Storage.get(:local, leaf_key(page))
  if @loose_leaves.get(page) is some(loose) and loose.replacing == stored { return loose.leaf }
  json.try_decode(try stored)
}

pub fn keep_leaf(page: Int, leaf: Leaf) {
  claim keep(:local, leaf_key(page), json.encode(leaf)) called

  if keep(:local, leaf_key(page), json.encode(leaf)) {
    _ = @loose_leaves.swap_remove(page)
  } else {
    @loose_leaves[page] = LooseLeaf { leaf, replacing: Storage.get(:local, leaf_key(page)) }
  }
}

// ## Which page is open

const bookmark_key = "album/bookmark"

data Bookmark { page: Int } where page >= 1
Bookmark is Json { is_saved = true }

fn bookmark(area: StorageArea) -> Bookmark? { json.try_decode(try Storage.get(area, bookmark_key)) }

// The browser's bookmark is for new tabs. Each tab has its own too, so that a reload doesn't open
// another tab's page.
pub fn open() -> Int {
  opened = if bookmark(:local) is some(shared) {
    bookmark(:session) else shared
  } else {
    Bookmark { page: 1 }
  }

  // The player has done nothing yet, so a refusal isn't worth a warning.
  _ = Storage.set(:session, bookmark_key, json.encode(opened))
  opened.page
}

pub fn keep_bookmark(page: Int) {
  text = json.encode(Bookmark { page })
  keep(:local, bookmark_key, text)
  keep(:session, bookmark_key, text)
}
