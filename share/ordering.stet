// Reordering a ranking. The page does this too, so that a drag shows before it's been saved.

// Puts `id` just ahead of `before`, or last if that's none. If either has left the ranking, as it
// may have on another device, nothing moves.
pub fn moved(choices: [Text], id: Text, before: Text?) -> List<Text> {
  claim is_permutation(result, choices)

  var reordered: List<Text> = choices
  from = reordered.find(id) else return choices
  _ = reordered.remove(from)
  to = if before is some(next) { reordered.find(next) else return choices } else { reordered.size }
  reordered.insert(to, id)
  reordered
}

const abc: List<Text> = ["a", "b", "c"]

expect moved(abc, "c", "a") == ["c", "a", "b"]
expect moved(abc, "a", "c") == ["b", "a", "c"]
expect moved(abc, "a", none) == ["b", "c", "a"]

expect moved(abc, "a", "a") == abc
  and moved(abc, "a", "gone") == abc
  and moved(abc, "gone", "a") == abc
