// The count of tables, as it's printed.
import json
import server/scenarios { CommandResult, run_command }
import /src/fake_linux { FakeKernel }
import /src/kernel { Kernel }
import /src/main { with_processes }
import /src/samples { gib }
import /src/spacing { compact }
import ./commands { has_row }
import ./workers { database, worker }

with Kernel = FakeKernel.new()

test "a shared cache costs tables in each worker that has touched it" with scenarios {
  with_processes(database(), () => {
    expect run_command("10 11 12") == CommandResult {
      stdout: """
          Measured           3 processes
          Their sizes        9 MiB (PSS, which leaves out page tables)
          Their page tables  6.1 MiB
          All page tables    20 MiB of the machine's 8 GiB, with 1 GiB available
          Geometry           4 KiB pages, and tables of 512,512,512,512 entries of 8 bytes

          COST KiB  TABLES  TOUCHED BY  MAPPED  KIND     REGION
             6,164   1,541      2 of 3   4 GiB  shared   /dev/shm/cache
                12       3      3 of 3   3 MiB  private  anonymous
                36       9                               Serving neighboring regions
                 8                                       Unexplained
             6,220                                       The kernel's figure (VmPTE)

          KERNEL KiB  COUNTED  UNEXPLAINED    PSS  PID  PROCESS
               4,132    4,124            8  3 MiB   12  db
               2,072    2,072            0  3 MiB   11  db
                  16       16            0  3 MiB   10  db

          What the tables would cost
          PAGES        SHARED MEMORY     THESE  NEW WORKER  WITH 100 MORE  PAGES TO RESERVE
          as now       as touched      6.1 MiB       4 MiB      408.8 MiB               0 B
          as now       all touched    24.1 MiB       8 MiB      827.6 MiB               0 B
          up to 2 MiB  as touched       56 KiB      24 KiB        2.4 MiB             4 GiB
          up to 2 MiB  all touched      96 KiB      32 KiB        3.2 MiB             4 GiB
          up to 1 GiB  as touched       44 KiB      16 KiB        1.6 MiB             4 GiB
          up to 1 GiB  all touched      48 KiB      16 KiB        1.6 MiB             4 GiB
          A new worker is taken to be like the costliest process. What's unexplained isn't projected.
          Larger pages are reserved ones (hugetlb), for shared memory and mostly resident private memory.
          PAGES TO RESERVE is for the measured processes only, and leaves out new workers.

          """,
    }
  })
}

test "the kernel's figure changes only what's unexplained" (table_kib: u16) with scenarios {
  with_processes([worker(11, gib, table_kib)], () => {
    result = run_command("11")
    expect has_row(result, "2,056 514 1 of 1 4 GiB shared /dev/shm/cache")
    expect has_row(result, "4 1 1 of 1 3 MiB private anonymous")
    expect has_row(result, "12 3 Serving neighboring regions")
    expect has_row(result, "{(Int(table_kib) - 2072).with_commas()} Unexplained")
  })
}

test "rows past --top are added up, and not dropped" with scenarios {
  with_processes(database(), () => {
    result = run_command("10 11 12 --top 1")
    expect has_row(result, "12 3 1 more") and has_row(result, "2,088 2,088 0 6 MiB 2 more")
    expect has_row(run_command("10 11 12 --top 0"), "6,176 1,544 2 more")
    expect not has_row(run_command("10 11 12 --top 2"), "0 0 0 more")
  })
}

test "a process's name can't control the terminal" with scenarios {
  with_processes([worker(10, 0, 16).named(each("a\u{1b}[2J", "a\n[2J"))], () => {
    expect has_row(run_command("10"), "16 16 0 3 MiB 10 a\u{fffd}[2J")
    expect has_row(run_command("10 --regions"), "Process 10 (a\u{fffd}[2J)")
  })
}

test "the geometry can be given" with scenarios {
  with_processes(database(), () => {
    result = run_command("11 --entries 256,2048,2048,2048")
    expect has_row(result, "2,064 1,025 1 of 1 4 GiB shared /dev/shm/cache")
    expect has_row(
      run_command(each("11 --entry-size 16", "11 --entry-size 16 --entries 256,256,256,256,256")),
      "4,116 1,029 1 of 1 4 GiB shared /dev/shm/cache",
    )
    expect run_command("11 --entries 512,x") == CommandResult {
      exit_code: 2,
      stderr: "pagetables: each of --entries has to be a power of two, from 2 up\n",
    }
  })
}

test "--regions shows the tables that each region needs at each level" with scenarios {
  with_processes(database(), () => {
    expect run_command("12 --regions").stdout.ends_with("""
        Process 12 (db)
        COST KiB    PTE  PMD  PUD  RESIDENT  MAPPED     ADDRESS  KIND     REGION
               0      1    1    1       0 B   1 MiB           0  file     file
               4      2    1    1     3 MiB   3 MiB      100000  private  anonymous
           4,108  1,024    2    1     2 GiB   4 GiB  8000000000  shared   /dev/shm/cache
              12                                                          Serving neighboring regions
               8                                                          Unexplained
           4,132                                                          The kernel's figure (VmPTE)

        """)
  })
}

test "--json has the same figures, in bytes" with scenarios {
  with_processes(database(), () => {
    result = run_command("10 11 12 13 --json --regions")
    document = json.parse(result.stdout)
    expect compact(document.at("totals").json())
      == `{"counted_bytes":6361088,"neighbors_bytes":36864,"unexplained_bytes":8192,"kernel_bytes":6369280}`
    cache = document.at("sources").item(0)
    expect cache.at("own_bytes").int() == 6164 * 1024 and cache.at("touched_by").int() == 2
    in_last_worker = document.at("processes").item(2).at("regions").item(2)
    expect in_last_worker.at("required_tables").decode<List<Int>>() == [1024, 2, 1]
    expect document.at("unread").item(0).at("pid").int() == 13 and result.exit_code == 1
  })
}
