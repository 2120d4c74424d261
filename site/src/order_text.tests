import ./job { Cover, Face }
import ./shorthand

fn job_of(faces: [Str]) -> Job {
  Job { overhang: 0, faces: faces.map(calls => Face { runs: shorthand.read_runs(calls) }) }
}

test "a quantity can run into the thousands, over several faces" {
  job = job_of(["10 x200, 10 x200, 9 0, 10 x200", "10 x200, 10 x200, 10"])
  expect message(job, Order(job)) == """
    Roof panel order
    16" cover
    Cut as listed. Lengths need no eave overhang, and are rounded up to 1/2".

    1001 @ 10' 0" (A1-A400, A402-A601, B1-B401)
    1 @ 9' 0" (A401)

    1,002 panels, 10019' 0" in all
    """
  expect square_feet(job, Order(job)) == 13359
}

test "a long message has every length" {
  job = job_of(["99 to 1 x99"])
  listed = message(job, Order(job)).lines().filter(line => line.has('@')).map(line => Text(line))
  expect listed == List.filled_by(99, i => "1 @ {99 - i}' 0\" (A{i + 1})")
}

test "the message's heading gives the job's own panel, overhang and rounding" {
  job = Job { name: "Mill", material: "rib", cover: :thirty_six, overhang: 12, rounding: :eighth }
  expect heading(job).trim() == """
    Roof panel order: Mill
    rib, 36" cover
    Cut as listed. Lengths already include the 3/4" eave overhang, and are rounded up to 1/8".
    """
}

expect Cover.all.map(cover => material(Job { cover }))
  == [`12" cover`, `16" cover`, `18" cover`, `24" cover`, `36" cover`]
