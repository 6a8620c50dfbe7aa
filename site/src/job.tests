import ./design

test "jobs anywhere about a tower's foot know whether they share a patch" {
  layout = design.survey()
  repair = Job(:repair, layout, try layout.find(97, 97))
  part = Job { ..repair, patches: repair.patches.filter(spot => layout.sites[spot].x > 98) }
  for spot in layout.around(97, 97, 14) {
    for tool in Tool.all {
      other = Job(tool, layout, spot)
      for job in [repair, part] {
        is_shared = job.patches.any(at => other.patches.has(at))
        expect job.shares_patch_with(other) == is_shared
          and other.shares_patch_with(job) == is_shared
      }
    }
  }
}
