// What the proof of `plan_fork` needs to know about its loop.
part of machine

// Whether the plan's counts are what `plan_fork` claims, for just these of the machine's entries.
spec fn ForkPlan.has_counted(
  self,
  machine: Machine,
  parent: Pid,
  entries: [MapEntry<Place, Mapping>],
) -> Bool {
  @turned == entries.count(entry => {
    entry.key.pid == parent and not entry.value.is_protected and machine.turns(entry.key)
  })
    and @in_place == entries.count(entry => {
      entry.key.pid == parent
        and entry.value.current_access() is :writable | :shared_write
        and not machine.turns(entry.key)
    })
    and @protected == entries.count(entry => entry.key.pid == parent and entry.value.is_protected)
    and @turned + @in_place + @protected + @others
      == entries.count(entry => entry.key.pid == parent)
    and @pages_needed == entries.count(entry => {
      entry.key.pid == parent
        and not entry.value.is_protected
        and (entry.value.access is :copy_on_write or machine.turns(entry.key))
    })
    and @pages_needed_lifted == entries.count(entry => {
      entry.key.pid == parent and (entry.value.access is :copy_on_write or machine.turns(entry.key))
    })
}
