import ./samples { machine, report_of, small_snapshot }
import ./spacing { compact }

fn exported(report: Report) -> json.Doc {
  json.parse(render(report, report.projection.forecasts(10), machine))
}

test "each process says whether it changed, and has its own figures" {
  report = report_of([small_snapshot(1, 40_000), small_snapshot(2, 20_000, has_changed: true)])
  expect compact(exported(report).at("processes").json()) == compact("""
      [\{"pid": 1, "name": "db", "pss_bytes": 1024, "has_changed": false,
        "totals": \{"counted_bytes": 24576, "neighbors_bytes": 12288, "unexplained_bytes": 15424,
                   "kernel_bytes": 40000}},
       \{"pid": 2, "name": "db", "pss_bytes": 1024, "has_changed": true,
        "totals": \{"counted_bytes": 24576, "neighbors_bytes": 12288, "unexplained_bytes": -4576,
                   "kernel_bytes": 20000}}]
      """)
}

test "a process that couldn't be read has a reason, and no figures" {
  var report = report_of([small_snapshot(1, 40_000)])
  report.add_unread(2, :no_memory)
  document = exported(report)
  expect compact(document.at("unread").json())
    == compact(`[{"pid": 2, "reason": "it has no memory (it's a kernel thread, or has exited)"}]`)
  expect document.at("processes").json()
    == exported(report_of([small_snapshot(1, 40_000)])).at("processes").json()
}

test "a source's row and a region's have each figure in its own field" {
  document = exported(report_of([small_snapshot(1, 0), small_snapshot(2, 0)], keeps_regions: true))
  expect compact(document.at("sources").item(0).json()) == compact("""
      \{"name": "/dev/shm/cache", "kind": "shared", "inode": "5", "touched_by": 2,
       "mapped_bytes": 4194304, "own_bytes": 24576}
      """)
  expect compact(document.at("processes").item(1).at("regions").item(2).json()) == compact("""
      \{"start": "10000000000", "name": "/dev/shm/cache", "kind": "shared", "mapped_bytes": 4194304,
       "resident_bytes": 4096, "required_tables": [1, 1, 1], "own_bytes": 12288}
      """)
}

test "the geometry and the machine's tables are given" {
  document = exported(report_of([small_snapshot(1, 0)]))
  expect ["page_bytes", "entry_bytes", "entries", "machine_table_bytes"].map(
    key => compact(document.at(key).json())
  ) == ["4096", "8", "[512,512,512,512]", "1048576"]
}
