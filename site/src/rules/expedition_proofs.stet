// Why counting the samples is enough to tell that every site has given one, and why the same lines
// give the same drives.
part of expedition

proof fn counting_finds_every_sample(drives: [Drive], site_count: Size) {
  require are_samples_distinct(drives, site_count)
  claim (drives.count(drive => drive.fate is :sampled(_)) == site_count)
    == every site in 0..site_count {
      any drive in drives { drive.fate == :sampled(site) }
    }

  spec sites = samples_of(drives)
  samples_are_listed_once(drives, site_count)
  pigeonhole_in_range(sites, site => site, 0, site_count)
  if every site in 0..site_count { sites.has(site) } {
    pigeonhole(range_list(0, site_count), site => site, sites)
  }
}

spec fn samples_of(drives: [Drive]) -> [Int] {
  last = drives.last() else return []
  samples_of(drives[..drives.size - 1]) + if last.fate is :sampled(site) { [site] } else { [] }
}

proof fn samples_are_listed_once(drives: [Drive], site_count: Size) {
  require are_samples_distinct(drives, site_count)

  spec sites = samples_of(drives)
  claim sites.size == drives.count(drive => drive.fate is :sampled(_))
  claim sites.all_distinct(site => site)
  claim every site in sites {
    0 <= site < site_count and any drive in drives { drive.fate == :sampled(site) }
  }

  claim every drive in drives {
    if drive.fate is :sampled(site) { sites.has(site) }
  }

  if drives.size > 0 {
    samples_are_listed_once(drives[..drives.size - 1], site_count)
  }
}

proof fn earlier_drives_are_alike(a: Expedition, b: Expedition, count: Int) {
  require identical(a.mission, b.mission),
    a.seed == b.seed,
    identical(a.earlier_lines, b.earlier_lines)
  require 0 <= count < a.sol
  claim every index in 0..count { are_alike(a.drives[index], b.drives[index]) }

  if count > 0 {
    earlier_drives_are_alike(a, b, count - 1)
    spec last = count - 1
    one_line_has_one_drive(
      a.drives[last],
      b.drives[last],
      a.earlier_lines[last],
      a.mission,
      a.seed,
      a.drives[..last],
      b.drives[..last],
    )
  }
}

proof fn one_line_has_one_drive(
  a: Drive,
  b: Drive,
  line: [Vector],
  mission: Mission,
  seed: u32,
  before_a: [Drive],
  before_b: [Drive],
) {
  require was_driven(a, line, mission, seed, before_a), was_driven(b, line, mission, seed, before_b)
  require before_a.size == before_b.size,
    every index, drive in before_a { are_alike(drive, before_b[index]) }
  claim are_alike(a, b)

  prove every one: Plan, other: Plan {
    if is_planned(one, mission, seed, before_a)
        and is_planned(other, mission, seed, before_b)
        and identical(one.route().waypoints, other.route().waypoints) {
      identical(one.frames, other.frames)
    }
  } by {
    if is_planned(one, mission, seed, before_a)
        and is_planned(other, mission, seed, before_b)
        and identical(one.route().waypoints, other.route().waypoints) {
      the_line_decides(one, other, one.frames.size - 1)
    }
  }
}
