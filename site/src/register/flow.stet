// Lays out the drawing of how one program's purchases cover its editions. Lengths are in pixels.
import ./coverage { Coverage }
import ./records { InstallationId, ProgramId, PurchaseId, Software }

const thickest_installation = 16.0
const all_ribbons = 220.0
const least_row = 44.0
const row_gap = 12.0

// `top` and `height` are those of its bar.
pub data Node<T> {
  subject: T,
  installations: List<InstallationId>,
  top: F64 = 0.0,
  height: F64 = 0.0,
}

// The installations of one edition that one purchase covers, or that nothing does.
pub data Ribbon {
  purchase: PurchaseId?,
  software: Software,
  count: Int,
  from: F64,
  to: F64,
  thickness: F64,
}

// The source with no purchase stands for the shortfall.
pub data Flow {
  sources: List<Node<PurchaseId?>>,
  targets: List<Node<Software>>,
  ribbons: List<Ribbon>,
  height: F64,
}

pub fn Flow.new(coverage: Coverage, program: ProgramId) -> Flow {
  var sources = sources_of(coverage, program), targets = targets_of(coverage, program)
  installed = targets.sum(target => target.installations.size)
  unit = min(thickest_installation, all_ribbons / F64(max(installed, 1)))
  height = max(column_height(sources, unit), column_height(targets, unit))
  spread(edit sources, unit, height)
  spread(edit targets, unit, height)
  Flow { ribbons: ribbons_between(sources, targets, unit), sources, targets, height }
}

// Both columns go from newest to oldest, so that few ribbons cross.
fn sources_of(coverage: Coverage, program: ProgramId) -> List<Node<PurchaseId?>> {
  records = coverage.records
  purchases = records.purchases_of(program).sorted_by(id => {
    purchase = records.purchases[id]
    (-Int(records.known_edition(purchase.software)), purchase.covers_older)
  })

  var sources =
    purchases.map(id => Node { subject: some(id), installations: coverage.covered_by(id) })
  uncovered = coverage.uncovered(records.installed(it => it.software.program == program))
  if not uncovered.is_empty() {
    sources.push(Node { subject: none, installations: uncovered })
  }

  sources
}

fn targets_of(coverage: Coverage, program: ProgramId) -> List<Node<Software>> {
  coverage.records.newest_first(program).map(software => {
    Node {
      subject: software,
      installations: coverage.records.installed(it => it.software == software),
    }
  })
}

fn row_height<T>(node: Node<T>, unit: F64) -> F64 {
  max(least_row, F64(node.installations.size) * unit) + row_gap
}

fn column_height<T>(nodes: [Node<T>], unit: F64) -> F64 {
  nodes.sum(node => row_height(node, unit))
}

fn spread<T>(edit nodes: List<Node<T>>, unit: F64, height: F64) {
  extra = (height - column_height(nodes, unit)) / F64(max(nodes.size, 1))
  var top = 0.0
  for edit node in nodes {
    row = row_height(node, unit) + extra
    node.height = F64(node.installations.size) * unit
    node.top = top + (row - node.height) / 2.0
    top += row
  }
}

fn ribbons_between(
  sources: [Node<PurchaseId?>],
  targets: [Node<Software>],
  unit: F64,
) -> List<Ribbon> {
  var ribbons = List<Ribbon>(), ends = targets.map(target => target.top)
  for source in sources {
    covered = Set.of(source.installations)
    var from = source.top
    for at, target in targets {
      count = target.installations.count(id => covered.has(id))
      if count == 0 { continue }
      thickness = F64(count) * unit
      ribbons.push(Ribbon {
        purchase: source.subject,
        software: target.subject,
        count,
        from,
        to: ends[at],
        thickness,
      })

      from += thickness
      ends[at] += thickness
    }
  }

  ribbons
}
