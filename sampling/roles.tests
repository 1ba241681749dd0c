type Tree = term | union(Tree, Tree) | minus(Tree, Tree) | within(Tree, Tree)

fn roles_of(tree: Tree) -> List<Role> {
  (:union(left, right) | :minus(left, right) | :within(left, right)) = tree else return [:kept]
  var roles = roles_of(left)
  if tree is :union(_, _) {
    unite(edit roles, roles_of(right))
  } else if tree is :within(_, _) {
    intersect(edit roles, roles_of(right))
  } else {
    subtract(edit roles, roles_of(right))
  }

  roles
}

// Reads the tree as it's written. `next` is the number of its first term.
fn plain_owner(tree: Tree, holders: [Size], edit next: Size) -> Size? {
  (:union(left, right) | :minus(left, right) | :within(left, right)) = tree else {
    next += 1
    return if holders.has(next - 1) { next - 1 } else { none }
  }

  in_left = plain_owner(left, holders, edit next)
  in_right = plain_owner(right, holders, edit next)
  if tree is :union(_, _) {
    in_left else in_right
  } else if (in_right is none) == (tree is :minus(_, _)) {
    in_left
  } else {
    none
  }
}

fn all_trees(terms: Int) -> List<Tree> {
  var trees: List<Tree> = if terms == 1 { [:term] } else { [] }
  for split in 1..terms {
    for left in all_trees(split) {
      for right in all_trees(terms - split) {
        trees.append([:union(left, right), :minus(left, right), :within(left, right)])
      }
    }
  }

  trees
}

test "the flat list means what the tree does, for every tree of up to six terms" {
  terms = each(1..=6)
  for tree in all_trees(terms) {
    roles = roles_of(tree)
    mask_heads = mask_heads_of(roles)
    for bits in 0..(1 << terms) {
      var holders = List<Size>(), next: Size = 0
      for term in 0..terms {
        if ((bits >> term) & 1) == 1 { holders.push(term) }
      }

      expect owner(roles, mask_heads, holders) == plain_owner(tree, holders, edit next)
    }
  }
}
