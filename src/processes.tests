import system { FakeDisk }
import ./fake_linux { FakeKernel, FakeProcess }
import ./kernel { Kernel }
import ./samples { gib, mib, pages, region, x86 }

with Kernel = FakeKernel.new(), Fs, Disk, FileInfo, FileControl = FakeDisk.new()

fn start(take processes: List<FakeProcess>) {
  for (path, text) in Kernel.start(processes) { Fs.files[path] = copy text.bytes }
}

fn worker() -> FakeProcess {
  FakeProcess { id: 7, regions: [region(:shared, 0, 8 * gib)], present: [pages(0)], table_kib: 12 }
}

test "reads every range, however many scans that takes" {
  count = each(0, 511, 512, 513, 2048)
  start([FakeProcess { ..worker(), present: List.filled_by(count, i => pages(i * 4 * mib)) }])
  found = snapshot(7, x86())
  expect found.memory.runs.map(run => run.start) == List.filled_by(count, i => i * 4 * mib)
  expect found.kernel_bytes == 12 * 1024 and not found.has_changed
  expect Kernel.open_count == 0
}

test "a process that can't be read has no snapshot" {
  start([
    FakeProcess { ..worker(), refusal: :denied },
    FakeProcess { ..worker(), id: 8, is_live: false },
    FakeProcess { id: 9, table_kib: none },
  ])

  expect snapshot(7, x86()) fails Unreadable.denied
  expect snapshot(8, x86()) fails Unreadable.gone
  expect snapshot(9, x86()) fails Unreadable.no_memory
  expect snapshot(10, x86()) fails Unreadable.gone
  expect Kernel.open_count == 0
}

test "a failed scan isn't taken for an empty region" {
  start([FakeProcess { ..worker(), scan_refusal: :other("Bad address") }])
  expect snapshot(7, x86()) fails Unreadable.failed("its pagemap can't be read: Bad address")
}

test "a process whose tables changed while it was read is marked" {
  start([worker()])
  earlier = FakeProcess { ..worker(), table_kib: 8 }.status()
  for _ in 0..2 { Fs.read.answer_next(:ok(copy earlier.bytes)) }
  found = snapshot(7, x86())
  expect found.has_changed and found.kernel_bytes == 12 * 1024
}

test "a process whose first thread has exited is read through another" {
  start([FakeProcess { id: 6, table_kib: none }, worker()])
  Fs.files["/proc/6/task/7/status"] = []
  found = snapshot(6, x86())
  expect found.id == 6 and found.memory.runs.size == 1
}
