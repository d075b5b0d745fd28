// Why joining two nodes, or removing a range, comes to an end.
//
// Those edits recurse through six stages at each height, and a `decreases` has to fall at every
// call. So each function's is `per_height` times its node's height, plus its stage. A call goes on
// to a lower stage at the same height, or else down to a child, where the stages start again. A
// call of a trait's member counts as a stage of its own.
//
// A tuple of the height and the stage would also show that the recursion ends. But it takes a
// single number to show the compiler that it's shallow.

internal const per_height = 6

// Subtree's `join` and `trim`, and then a Node's own.
internal const subtree_member = 5
internal const node_edit = 4

// `Branch.append` and `Parent.cut_out`, which both end with `Parent.mend`.
internal const branch_edit = 3
internal const mending = 2

// Parent's `join_children` and `trim_child`, and then a Branch's own, which go down to a child.
internal const parent_member = 1
internal const child_edit = 0
