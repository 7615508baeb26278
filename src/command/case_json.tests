// What case.json may say: its settings, its dates and the grids that it names.
import server/scenarios { run_command, write_file }
import /src/drafts { Draft, Entry, write_case }
import /src/main { refusal, with_case }
import ./sketches { ridge, sketch }

// Ridge, with another entry in place of its second survey's.
fn ridge_with(
  date: Str = "2024-07-01",
  vegetation: Str = "2024-07-01.bil",
  cloud: Str = "2024-07-01-cloud.bil",
) -> Draft {
  var draft = ridge
  draft.entries[1] = Entry { date, vegetation, cloud }
  draft
}

test "a damaged case.json gives no figures" with scenarios {
  with_case(ridge_with(date: "2023-07-01"), () => {
    expect refusal() == "case.json: surveys[1].date is the date of another survey too"
    write_case(Draft { ..ridge, intact_from: 0 })
    expect refusal() == "case.json: intact_from must be a whole number from 1 to 255"
    write_case(ridge_with(vegetation: "z.tif"))
    expect refusal() == "z.tif: isn't a .bil file"
    write_case(ridge_with(vegetation: "../z.bil"))
    expect refusal() == "../z.bil: isn't a path inside the case's folder"
    write_case(ridge_with(vegetation: "y.bil"))
    expect refusal(exit_code: 2) == "c/y.bil: no such file or folder"
    write_file(
      "c/case.json",
      `
        {"intact_from":65,"surveys":[
          {"date":"2023-07-01","vegetation":"2023-07-01.bil"},
          {"date":"2024-07-01","vegetation":"2024-07-01.bil","cloud":"2024-07-01-cloud.bil"}]}
        `,
    )
    expect refusal() == "case.json: surveys[0].cloud is needed"
  })
}

test "a vegetation grid that's named twice gives no figures" with scenarios {
  with_case(ridge_with(cloud: "2024-07-01.bil"), () => {
    expect refusal()
      == "case.json: 2024-07-01.bil is the vegetation of 2024-07-01, "
        + "so it can't be a cloud mask too"
    write_case(ridge_with(vegetation: each("2023-07-01.bil", "./2023-07-01.bil")))
    expect refusal()
      == "case.json: 2023-07-01.bil is the vegetation of 2023-07-01, "
        + "so it can't be that of 2024-07-01 too"
  })
}

test "a grid's path may start with a dot" with scenarios {
  with_case(ridge, () => {
    before = run_command("c")
    write_case(ridge_with(vegetation: "./2024-07-01.bil"))
    expect run_command("c") == before
    write_case(ridge_with(vegetation: "./2024-07-01.bil", cloud: "2024-07-01.bil"))
    expect refusal()
      == "case.json: ./2024-07-01.bil is the vegetation of 2024-07-01, "
        + "so it can't be a cloud mask too"
    write_case(ridge_with(vegetation: each("./../2024-07-01.bil", "/2024-07-01.bil")))
    expect refusal().ends_with("isn't a path inside the case's folder")
  })
}

test "confirm_sightings has to be fewer than the surveys" with scenarios {
  with_case(sketch(["TT", "xx", "xx"], `"confirm_sightings":3,`), () => {
    expect refusal()
      == "case.json: confirm_sightings must be fewer than the surveys, or no loss could be confirmed"
  })
}

const not_whole_numbers: List<Text> = ["1.5", `"2"`, "null", "true", "[2]"]

test "confirm_sightings has to be a whole number from 1 to 8" with scenarios {
  draft = sketch(List.filled(10, "T"), `"confirm_sightings":8,`, first_year: 2010)
  with_case(draft, () => {
    expect run_command("c").stdout.contains("\nNo lasting clearing was seen.\n")
    for value in not_whole_numbers + ["0", "-1", "9"] {
      write_case(Draft { ..draft, settings: "\"confirm_sightings\":{value}," })
      expect refusal() == "case.json: confirm_sightings must be a whole number from 1 to 8"
    }

    write_case(Draft { ..draft, settings: `"confirm_sightings":2.0,` })
    expect refusal()
      == "case.json: confirm_sightings must be a whole number from 1 to 8, without a point"
  })
}

test "list_from_cells has to be a whole number from 1 to a million" with scenarios {
  draft = sketch(["T", "x"], `"list_from_cells":1000000,`)
  with_case(draft, () => {
    expect refusal() == "accepted"
    for value in not_whole_numbers + ["0", "-1", "1000001"] {
      write_case(Draft { ..draft, settings: "\"list_from_cells\":{value}," })
      expect refusal() == "case.json: list_from_cells must be a whole number from 1 to 1000000"
    }
  })
}
