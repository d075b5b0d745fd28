// Why joining two nodes, or removing a range, comes to an end.
//
// Those edits recurse through several functions at each height, and a `decreases` has to fall at
// every call. So each function's is its node's height and then its stage. A call goes on to a later
// stage at the same height, or else down to a child, where the stages start again. They're listed
// here in the order that they run, and a call of a trait's member is a stage of its own.

// Subtree's `join` and `trim`, and then a Node's own.
internal const subtree_member = 5
internal const node_edit = 4

// `Branch.append` and `Parent.cut_out`, which both end with `Parent.mend`.
internal const branch_edit = 3
internal const mending = 2

// Parent's `join_children` and `trim_child`, and then a Branch's own, which go down to a child.
internal const parent_member = 1
internal const child_edit = 0
