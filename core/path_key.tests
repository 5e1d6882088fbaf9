test "a folder's modules share a shard, which is never the hub's" (folder: Text) {
  expect key_of("{folder}/a.js").shard == key_of("{folder}/b.js").shard
  expect 0 < key_of(folder).shard < shard_count
}
