import system { FakeDisk }
import ./cost
import ./extents
import ./fake_linux { FakeKernel, FakeProcess, idle }
import ./fit { Question }
import ./kernel { Kernel }
import ./memory { Pages, Region }
import ./report { Report }
import ./samples { gib, mib, page, pages, region, x86 }
import ./sources { Source }

with Kernel = FakeKernel.new(), Fs, Disk, FileInfo, FileControl = FakeDisk.new()

fn start(take processes: List<FakeProcess>) {
  for (path, contents) in Kernel.start(processes) { Fs.files[path] = contents }
}

fn snapshot_of(id: Int, geometry: Geometry = x86()) -> Snapshot {
  snapshot(id, geometry, mapped => mapped.may_map_a_cache(geometry))
}

fn worker() -> FakeProcess {
  FakeProcess { id: 7, regions: [region(:shared, 0, 8 * gib)], present: [pages(0)], table_kib: 12 }
}

test "reads every range, however many scans that takes" {
  count = each(0, 511, 512, 513, 2048)
  regions: List<Region> = [region(:shared, 0, 8 * gib), region(:anonymous, 8 * gib, page)]
  starts = List.filled_by(count, i => i * 4 * mib) + [8 * gib]
  start([FakeProcess { ..worker(), regions, present: starts.map(address => pages(address)) }])
  found = snapshot_of(7)
  expect found.memory.runs.map(run => run.start) == starts
  expect found.kernel_bytes == 12 * 1024 and not found.has_changed
  expect Kernel.open_count == 0
}

test "a process that can't be read has no snapshot" {
  start([
    FakeProcess { ..worker(), refusal: :denied },
    FakeProcess { ..worker(), id: 8, is_live: false },
    FakeProcess { id: 9, table_kib: none },
  ])

  expect snapshot_of(7) fails Unreadable.denied
  expect snapshot_of(8) fails Unreadable.gone
  expect snapshot_of(9) fails Unreadable.no_memory
  expect snapshot_of(10) fails Unreadable.gone
  expect Kernel.open_count == 0
}

test "a process that exits just before it's opened is gone, and not denied" {
  start([FakeProcess { ..worker(), table_kib: none, refusal: :denied }])
  for _ in 0..each(1, 2) { Fs.read.answer_next(:ok(worker().status())) }
  expect snapshot_of(7) fails Unreadable.gone
}

test "a failed scan isn't taken for an empty region" {
  start([FakeProcess { ..worker(), scan_refusal: :other("Bad address") }])
  expect snapshot_of(7) fails Unreadable.failed("its pagemap can't be read: Bad address")
}

test "a process whose tables changed while it was read is marked" {
  start([worker()])
  earlier = FakeProcess { ..worker(), table_kib: each(8, 16) }.status()
  for _ in 0..2 { Fs.read.answer_next(:ok(earlier)) }
  found = snapshot_of(7)
  expect found.has_changed and found.kernel_bytes == 12 * 1024
}

table Change   | is_marked: Bool {
  moved        | true
  grown        | true
  trimmed      | true
  split        | true
  unmapped     | true
  added        | true
  other_inode  | true
  other_name   | true
  other_offset | true
  made_private | true
  protected    | false
  paged_in     | false
}

fn changed(was: Region, change: Change) -> List<Region> {
  middle = was.start + mib
  match change {
    :moved => [Region { ..was, start: was.start + gib, end: was.end + gib }]
    :grown => [Region { ..was, end: was.end + page }]
    :trimmed => [Region { ..was, start: middle }]
    :split => [Region { ..was, end: middle }, Region { ..was, start: middle }]
    :unmapped => []
    :added => [was, region(:anonymous, was.end, page)]
    :other_inode => [Region { ..was, source: Source { ..was.source, inode: "9" } }]
    :other_name => [Region { ..was, source: Source { ..was.source, name: "/other" } }]
    :other_offset => [Region { ..was, offset: page }]
    :made_private => [Region { ..was, source: Source { ..was.source, kind: :file } }]
    :protected => [Region { ..was, is_accessible: false }]
    :paged_in => [Region { ..was, resident_bytes: page }]
  }
}

test "a process is marked just if a region's place, or what it maps, has changed" (
  changes: [Change?; 3],
) {
  var before = idle(7).regions, after = idle(7).regions
  for at, planned in changes {
    was = region(:shared, (at + 1) * 2 * gib, 2 * mib)
    before.push(was)
    after.extend(if planned is some(change) { changed(was, change) } else { [was] })
  }

  start([FakeProcess { ..worker(), regions: before }])
  Fs.files["/proc/7/maps"] = copy fake_linux.maps(after).bytes
  expect snapshot_of(7).has_changed == changes.any(change => change?.is_marked == true)
}

test "a region isn't marked for what only smaps says of it, but is for another device" {
  start([idle(7)])
  heading = "0-4000000 rw-p 0 fe:00 9 /srv/jail/dev/zero\n"
  Fs.files["/proc/7/smaps"] = concat([heading, "AnonHugePages: 65536 kB\n"])
  device = each("fe:00", "fe:01")
  Fs.files["/proc/7/maps"] = copy heading.replace("fe:00", device).bytes
  expect snapshot_of(7).has_changed == (device != "fe:00")
}

// Which of its files show a region, and whether pagemap has a page of it.
type Sighting = whole | missed | only_in_smaps | only_in_maps | without_pages

test "a reading that misses any of the regions is unread or marked" (seen: [Sighting; 3]) {
  regions = List.filled_by(3, at => region(:anonymous, at * gib, mib))
  first = regions.filter(each => seen[each.start / gib] is not (:missed | :only_in_maps))
  later = regions.filter(each => seen[each.start / gib] is not (:missed | :only_in_smaps))
  touched = regions.filter(each => seen[each.start / gib] != :without_pages)
  start([FakeProcess { ..worker(), regions, present: touched.map(each => pages(each.start)) }])
  Fs.files["/proc/7/smaps"] = copy fake_linux.maps(first).bytes
  Fs.files["/proc/7/maps"] = copy fake_linux.maps(later).bytes
  if later.is_empty() or not first.any(each => touched.has(each)) {
    expect snapshot_of(7) fails Unreadable.gone
  } else {
    expect snapshot_of(7).has_changed == (first != regions or later != regions)
  }
}

test "a process whose program is still being loaded is marked" {
  start([FakeProcess { ..worker(), code_kib: 0 }])
  expect snapshot_of(7).has_changed
}

test "a process whose regions can't be read again has no snapshot" {
  start([worker()])
  Fs.files["/proc/7/maps"] = copy "nonsense".bytes
  expect snapshot_of(7) fails Unreadable.failed("its maps file can't be understood")
}

test "a process whose memory is gone by the last look at its status has no snapshot" {
  start([FakeProcess { ..worker(), table_kib: none }])
  for _ in 0..2 { Fs.read.answer_next(:ok(worker().status())) }
  expect snapshot_of(7) fails Unreadable.gone
}

test "a process that's still there isn't called gone when a file can't be read" {
  start([worker()])
  Fs.read.answer_next(:failed(:denied))
  expect snapshot_of(7) fails Unreadable.denied
  _ = Fs.files.swap_remove("/proc/7/smaps")
  expect snapshot_of(7) fails Unreadable.failed(_)
}

test "a search passes over a process that ends as it's listed" {
  start([worker()])
  Fs.list.answer_next(:ok(["6", "7"]))
  listing = running()
  expect listing.found.map(process => process.process_id) == [7]
  expect listing.denied.is_empty() and listing.failure is none
}

test "a process has the name that it gave itself" (picks: List<u8>) {
  awkward: List<Text> = ["\\", "\n", "n", "\t", " ", ":", "é"]
  name = picks.map(pick => awkward[Int(pick) % awkward.size]).join("")
  start([FakeProcess { ..worker(), name: name.bytes }])
  expect running().found[0].name == name.bytes and snapshot_of(7).name == name
}

test "a process whose first thread has exited is read through another" {
  start([FakeProcess { id: 6, table_kib: none }, worker()])
  Fs.files["/proc/6/task/7/status"] = []
  found = snapshot_of(6)
  expect found.id == 6 and found.memory.runs.size == 1
}

test "a process that's read through another thread keeps its own name" {
  start([FakeProcess { id: 6, table_kib: none }, worker().named("flusher")])
  Fs.files["/proc/6/task/7/status"] = []
  expect snapshot_of(6).name == "db"
}

test "an older kernel's entries stop when the process ends" {
  start([FakeProcess { ..worker(), scan_refusal: :unsupported, is_live: false }])
  expect snapshot_of(7) fails Unreadable.gone
}

test "an older kernel isn't asked for each page of an unused reservation" {
  reserved = Region { ..region(:anonymous, 0, 1 << 46), is_accessible: false }
  (resident_bytes, swapped_bytes) = each((0, page), (page, 0))
  protected = Region {
    ..region(:anonymous, 1 << 46, mib),
    is_accessible: false,
    resident_bytes,
    swapped_bytes,
  }

  regions: List<Region> = [reserved, protected]
  start([FakeProcess { id: 7, regions, present: [pages(1 << 46)], scan_refusal: :unsupported }])
  expect snapshot_of(7).memory.runs.map(run => run.region) == [1]
}

test "reserved pages that are smaller than a table's span still need those tables" {
  // On arm64 with 64 KiB pages, a table maps 512 MiB, and a reserved page of 2 MiB is 32 entries.
  arm64 = Geometry(geometry.Paging { page_bytes: 65536, address_bits: 48 })
  cache = region(:shared, 0, 8 * gib, page_bytes: 2 * mib)
  start([FakeProcess { id: 7, regions: [cache], present: [pages(0, 8 * gib, is_huge: true)] }])
  expect cost.cost_of(snapshot_of(7, arm64).memory.runs, 1, arm64).regions[0].required == [16, 1]
}

test "/dev/zero by another path is charged for its transparent huge pages' spare tables" {
  start([FakeProcess { ..idle(7), present: [pages(0, 64 * mib, is_huge: true)] }])
  smaps = "0-4000000 rw-p 0 fe:00 9 /srv/jail/dev/zero\nAnonHugePages: 65536 kB\n"
  Fs.files["/proc/7/smaps"] = copy smaps.bytes
  expect cost.cost_of(snapshot_of(7).memory.runs, 1, x86()).regions[0].required == [32, 1, 1]
}

// What's in each 2 MiB of a region.
type Block = empty | first_page | last_page | full | huge

test "an older kernel's entries give the same counts as a scan" (
  blocks: [Block; 40],
  is_shared: Bool,
) {
  var present = idle(7).present
  for at, block in blocks {
    from = (at + 1) * 2 * mib
    match block {
      :empty => {}
      :first_page => present.push(pages(from))
      :last_page => present.push(pages(from + 2 * mib - page))
      :full | :huge => present.push(pages(from, 2 * mib, is_huge: block == :huge))
    }
  }

  tested = Region {
    ..region(if is_shared { :shared } else { :anonymous }, mib, 81 * mib),
    file_huge_bytes: if is_shared { blocks.count(block => block == :huge) * 2 * mib } else { 0 },
  }

  newer = FakeProcess { id: 7, regions: idle(7).regions + [tested], present }
  start([newer, FakeProcess { ..newer, id: 8, scan_refusal: :unsupported }])
  expect cost.cost_of(snapshot_of(7).memory.runs, 2, x86())
    == cost.cost_of(snapshot_of(8).memory.runs, 2, x86())
}

// How much of the first 16 MiB of the only region's file the process lacks.
fn missing_bytes(process: FakeProcess) -> Int {
  start([FakeProcess { ..process, scan_refusal: each<Refusal?>(none, :unsupported) }])
  in_memory = snapshot_of(process.id).memory.file_pages[0]
  in_memory.bytes_missing_from([extents.Extent(0, 16 * mib, page)], page)
}

fn private_mapping() -> Region {
  source = Source { kind: :file, name: "/dev/shm/cache", inode: "5" }
  Region { ..region(:file, gib, gib), source, offset: 2 * mib }
}

test "a region has its file's pages by their offsets, and not its copies or what's swapped" {
  present = List.filled_by(4, at => pages(gib + at * 4 * mib, 3 * mib))
  expect missing_bytes(FakeProcess {
    id: 7,
    regions: [Region { ..private_mapping(), anonymous_bytes: 3 * mib }],
    present,
    copies: [present[1]],
    swapped: [present[2]],
  }) == 11 * mib
}

test "a file's huge pages are found, though an older kernel doesn't say whose they are" {
  var mapped = Region { ..private_mapping(), file_huge_bytes: 4 * mib }
  mapped.source.kind = each(:file, :shared)
  present: List<Pages> = [pages(gib, 4 * mib, is_huge: true), pages(gib + 4 * mib, mib)]
  expect missing_bytes(FakeProcess { id: 7, regions: [mapped], present, swapped: [present[1]] })
    == 12 * mib
}

test "a file's pages are only looked for if there are plans, and it could be a cache" {
  regions: List<Region> = [region(:file, 0, mib), region(:anonymous, mib, mib), private_mapping()]
  start([FakeProcess { id: 7, regions, present: regions.map(each => pages(each.start)) }])
  (question, found) =
    each<(Question?, List<Size>)>((Question { room: 0, like: :costliest }, [2]), (none, []))
  report = Report(x86(), keeps_regions: false, passed_over: 0, question: question)
  taken = snapshot(7, x86(), mapped => report.needs_file_pages(mapped))
  expect taken.memory.file_pages.keys() == found
}
