// How each program stands, for the overview.
import ./coverage { Coverage }
import ./records { ProgramId }

pub data Standing { key program: ProgramId, name: Text, installed: Int, uncovered: Int, spare: Int }

// The programs that are shortest of licenses come first.
pub fn standings(coverage: Coverage) -> List<Standing> {
  records = coverage.records
  all = records.programs.map((id, program) => {
    installed = records.installed(it => it.software.program == id)
    Standing {
      program: id,
      name: program.name,
      installed: installed.size,
      uncovered: coverage.uncovered(installed).size,
      spare: records.purchases_of(id).sum(purchase => coverage.seats_spare(purchase)),
    }
  })

  all.sorted_by(standing => (-standing.uncovered, standing.name.lower_ascii()))
}
