fn file_at(path: Str, inode: Int) -> Place {
  Place { paths: [path], identity: Identity { device: 1, inode } }
}

test "a file whose inode has passed to another is still found by its path" {
  expect file_at("/b.v", 5).find_in([file_at("/a.v", 5), file_at("/b.v", 6)]) == 1
}

test "a file that's watched under two names is the first" {
  watched = [file_at("/a.v", 4), file_at("/b.v", 5), file_at("/hard.v", 5)]
  expect file_at(each("/b.v", "/hard.v", "/third.v"), 5).find_in(watched) == 1
}

test "two missing files aren't the same" {
  expect Place { paths: ["/a.v"] }.find_in([Place { paths: ["/b.v"] }]) is none
}
