// Why counting the samples is enough to tell that every site has given one.
part of expedition

proof fn counting_finds_every_sample(drives: [Drive], site_count: Size) {
  require are_samples_distinct(drives, site_count)
  claim (drives.count(drive => drive.fate is :sampled(_)) == site_count)
    == every site in 0..site_count {
      any drive in drives { drive.fate == :sampled(site) }
    }

  spec sites = samples_of(drives)
  samples_are_listed_once(drives, site_count)
  pigeonhole_in_range(sites, site => site, 0, site_count)
  if every site in 0..site_count { sites.has(site) } {
    pigeonhole(range_list(0, site_count), site => site, sites)
  }
}

spec fn samples_of(drives: [Drive]) -> [Int] {
  last = drives.last() else return []
  samples_of(drives[..drives.size - 1]) + if last.fate is :sampled(site) { [site] } else { [] }
}

proof fn samples_are_listed_once(drives: [Drive], site_count: Size) {
  require are_samples_distinct(drives, site_count)

  spec sites = samples_of(drives)
  claim sites.size == drives.count(drive => drive.fate is :sampled(_))
  claim sites.all_distinct(site => site)
  claim every site in sites {
    0 <= site < site_count and any drive in drives { drive.fate == :sampled(site) }
  }

  claim every drive in drives {
    if drive.fate is :sampled(site) { sites.has(site) }
  }

  if drives.size > 0 {
    samples_are_listed_once(drives[..drives.size - 1], site_count)
  }
}
