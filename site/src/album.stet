// What the browser keeps. Its storage has no lock, so each page and each commemorative has a key of
// its own, and no tab ever writes back what it has read.
import json { Json }
import page { StorageArea }
import storage
import ./commemoratives { Commemorative }
import ./leaf { Leaf }

// ## Commemoratives

const mounts = "album/commemorative/"

data Mount { issue: Commemorative }
Mount is Json { is_saved = true }

pub var collected = Set.of(mounted())
live other_tabs = storage.watch(mounts, on.outside_change: add_mounted())

fn mounted() -> List<Commemorative> {
  Commemorative.all.filter_map(issue => {
    json.try_decode<Mount>(try Storage.get(:local, mounts + issue.name))?.issue
  })
}

fn add_mounted() {
  for issue in mounted() { @collected.add(issue) }
}

pub fn collect(issue: Commemorative) {
  @collected.add(issue)
  _ = Storage.set(:local, mounts + issue.name, json.encode(Mount { issue }))
}

// ## Pages

pub fn leaf(page: Int) -> Leaf? {
  json.try_decode(try Storage.get(:local, "album/page/{page}"))
}

pub fn keep_leaf(page: Int, leaf: Leaf) {
  _ = Storage.set(:local, "album/page/{page}", json.encode(leaf))
}

// ## Which page is open

const bookmark_key = "album/bookmark"

data Bookmark { page: Int } where page >= 1
Bookmark is Json { is_saved = true }

fn bookmark(area: StorageArea) -> Bookmark? { json.try_decode(try Storage.get(area, bookmark_key)) }

// The browser's bookmark is for new tabs. Each tab has its own too, so that a reload doesn't open
// another tab's page.
pub fn open() -> Int {
  opened = if bookmark(:local) is some(shared) {
    bookmark(:session) else shared
  } else {
    Bookmark { page: 1 }
  }

  _ = Storage.set(:session, bookmark_key, json.encode(opened))
  opened.page
}

pub fn keep_bookmark(page: Int) {
  text = json.encode(Bookmark { page })
  _ = Storage.set(:local, bookmark_key, text)
  _ = Storage.set(:session, bookmark_key, text)
}
