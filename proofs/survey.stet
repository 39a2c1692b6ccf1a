// Why a group's leaving makes room. Nothing here is compiled.
part of survey

proof fn run_is_a_group(
  group: Group,
  ids: [u32],
  layout: Layout,
  zone: Int,
  needs: Needs,
  limit: Int,
  start: Int,
) {
  require layout.has_in_order(zone, ids), is_place(start, layout, zone, needs, limit)
  require group.first < ids.size, group.end <= ids.size
  require every at in 0..group.first { layout.slots[ids[at]].end() <= start }
  require group.end == ids.size or start + needs.size <= layout.slots[ids[group.end]].start
  claim is_group(group, ids, layout, zone, needs, limit)
}

internal proof fn a_group_makes_room(
  pushes: [Push],
  group: Group,
  ids: [u32],
  layout: Layout,
  zone: Int,
  needs: Needs,
  limit: Int,
) {
  require is_group(group, ids, layout, zone, needs, limit), can_be_made(pushes, layout, zone)
  require every at in group.first..group.end { pushes.get(at - group.first)?.id == ids[at] }
  claim makes_room(pushes, layout, zone, needs, limit)

  prove every at in group.first..group.end {
    any push in pushes { push.id == ids[at] }
  }
}
