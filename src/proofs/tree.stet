// Why adding a state leaves the others' heights as they are.
part of tree

proof fn keeps_rise(
  links: [Link],
  parents: [StateId],
  link: Link,
  parent: StateId,
  id: Int,
  column: Int,
) {
  require id < links.size, links.size == parents.size
  decreases max(id, 0)
  claim rise(links + [link], parents + [parent], id, column) == rise(links, parents, id, column)

  if id > 0 and parents[id] < id {
    keeps_rise(links, parents, link, parent, parents[id], column)
  }
}
