// clearing CASE [--csv zones|patches|together]
import cli
import io
import system
import ./case_files
import ./cases { Case }
import ./evidence
import ./examination { examine }
import ./findings { Finding }
import ./refusals { Refusal }
import ./subjects { Subject, each_zone, opens_with_zones }
import ./tables

type Table = zones | patches | together

// Totals the vegetation that was lost inside each zone of a case, as permitted, unpermitted or
// uncertain, and lists each patch with its dates. Ground hidden by cloud is counted separately.
// `--csv together` gives the totals for all the zones together, counting shared ground once.
data Options {
  // a folder with case.json, zones.geojson, permits.geojson and the grids
  case: cli.File,
  // print one table as CSV, in place of the report
  csv: Table?,
}

Options is cli.Cli { case as "CASE", csv as "--csv" }

// What has to be counted for each output. All the zones together take a little longer, so they're
// only counted where they're printed. Each zone always is, since an empty one gets a warning.
fn subjects_for(csv: Table?, case: Case) -> List<Subject> {
  claim opens_with_zones(result, case)
  claim if csv is some(:together) { result.has(:together) }

  match csv {
    none if case.zones.size > 1 => each_zone(case, :patches) + [Subject.together]
    none | some(:patches) => each_zone(case, :patches)
    some(:zones) => each_zone(case, :totals)
    some(:together) => each_zone(case, :totals) + [Subject.together]
  }
}

fn report_error(exit_code: u8, message: Str) -> u8 {
  io.report(exit_code, "clearing: {system.unquoted_line(message)}")
}

// Such a zone's zeros would otherwise pass for ground that wasn't cleared.
fn warn_of_empty_zones(case: Case, found: [Finding]) {
  for finding in found {
    :zone(at, _) = finding.subject else continue
    if finding.cells > 0 { continue }
    zone = case.zones[at]
    Log.line(
      "clearing: warning: zone {zone.name} has no cell's centre in it, so nothing was counted"
    )
  }
}

fn print(text: [u8]) { io.with_stdout(add => add(text)) }

// A file system takes whole, aligned blocks faster than odd pieces.
const block_size = 1 << 18

fn print_in_blocks(edit block: List<u8>, text: [u8]) {
  var rest = text
  while block.size + rest.size >= block_size {
    room = block_size - block.size
    block.extend(rest[..room])
    print(block)
    block.clear()
    rest = rest[room..]
  }

  block.extend(rest)
}

fn main() -> u8 {
  options = cli.read<Options>("clearing") catch e { return cli.report(e) }
  (case, stray_permits, findings) = {
    loaded = evidence.load(options.case.path(), case_files.spare_files())
    for id in loaded.stray_permits {
      Log.line("clearing: warning: permit {id} has an area that is wholly off the grids")
    }

    found = examine(loaded, subjects_for(options.csv, loaded.case))
    warn_of_empty_zones(loaded.case, found)
    (loaded.case, loaded.stray_permits, found)
  } catch e {
    return match e {
      Refusal(refusal) => report_error(1, "{refusal.file}: {refusal.reason}")
      io.Error(failure) => report_error(2, failure.unquoted())
    }
  }

  block = List<u8>()
  print(match options.csv {
    none => tables.write_report(case, stray_permits, findings, block, print_in_blocks)
    some(:zones) => tables.write_zones_csv(case, findings, block, print_in_blocks)
    some(:patches) => tables.write_patches_csv(case, findings, block, print_in_blocks)
    some(:together) => tables.write_together_csv(case.grid, findings, block, print_in_blocks)
  }) catch e {
    return report_error(3, "the output is incomplete: {e.unquoted()}")
  }

  0
}
