// A plan shows how one panel's animals lie together, and what she knows of their order.
import ./evidence { Evidence }
import ./tracing { Sheet }

// Its sheets are alphabetical, so neither its key nor the order of its lines goes by age.
pub data Plan { key title: Text, sheets: List<Sheet>, notes: List<Text> }

// An animal that's alone on its panel has only its drawing.
pub fn plan_of(evidence: Evidence, sheets: [Sheet]) -> Plan? {
  claim (result is none) == (evidence.kinds.size < 2)
  claim if result is some(plan) {
    is_permutation(plan.sheets, sheets.filter(sheet => sheet.panel == evidence.panel))
      and every i in 1..plan.sheets.size {
        plan.sheets[i - 1].kind.title <= plan.sheets[i].kind.title
      }
  }

  if evidence.kinds.size < 2 { return none }
  Plan {
    title: "Panel {evidence.panel + 1}",
    sheets: sheets.filter(sheet => sheet.panel == evidence.panel).sorted_by(it => it.kind.title),
    notes: evidence.notes(),
  }
}
