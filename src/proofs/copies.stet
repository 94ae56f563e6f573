// Why one occurrence from each group of copies stands for them all.
part of copies

// It's an occurrence with no UID by itself, or else some copies of one invitation.
spec fn is_group(group: [Occurrence], all: [Occurrence]) -> Bool {
  group.size > 0 and every it in group {
    all.has(it)
      and not it.span.is_empty()
      and if it.label.uid.is_empty() { group.size == 1 } else { are_copies(it, group[0]) }
  }
}

// Each of `all` that takes any time is in a group, and no invitation has two groups.
spec fn are_groups_of(groups: [List<Occurrence>], all: [Occurrence]) -> Bool {
  (every group in groups { is_group(group, all) })
    and (every it in all {
      it.span.is_empty()
        or if it.label.uid.is_empty() {
          groups.count(group => group.first() == it) == all.count_of(it)
        } else {
          groups.any(group => group.has(it))
        }
    })
    and every a in 0..groups.size {
      every b in 0..a { not are_copies(groups[a][0], groups[b][0]) }
    }
}

// It's one of the group, apart from having the titles of them all.
spec fn represents(it: Occurrence, group: [Occurrence]) -> Bool {
  (group.size != 1 or it == group[0])
    and group.any(other => it.span == other.span and it.label.looks_like(other.label))
    and every key: Text {
      it.label.goes_by(key) == group.any(other => other.label.goes_by(key))
    }
}

proof fn representatives_stand_for(
  kept: [Occurrence],
  groups: [List<Occurrence>],
  all: [Occurrence],
) {
  require are_groups_of(groups, all), kept.size == groups.size
  require every at, group in groups { represents(kept[at], group) }
  claim stands_for(kept, all)

  prove every it in all {
    if it.label.uid.is_empty() {
      kept.count_of(it) == groups.count(group => group.first() == it)
    }
  }
}
