// What the aliens make of your statements alone, before they assume anything.
import ./beliefs { Beliefs, Contradiction, Step }
import ./words { Statement }

// `reports` has an entry for each statement, which is none unless they reported a contradiction.
pub type Hearing {
  pub readonly statements: List<Statement>,
  pub readonly reports: List<Contradiction?>,
  pub readonly beliefs: Beliefs,
} where reports.size == statements.size
  // Every statement is believed, unless it was reported.
  claim every i, statement in @statements {
    @reports[i] is not none or @beliefs.steps.has(Step { fact: statement, reason: :told(i) })
  }
  // Nothing else is taken as a premise.
  claim every step in @beliefs.steps { is_from(step, @statements, @reports, @statements.size) }
  // A report argues only from its own statement and the earlier ones that were believed.
  claim every i, report in @reports {
    if report is some(found) {
      every step in found.steps {
        step == Step { fact: @statements[i], reason: :told(i) }
          or is_from(step, @statements, @reports, i)
      }
    }
  }

// Whether a step is a deduction, or quotes one of the first `count` statements that wasn't
// reported.
pub spec fn is_from(
  step: Step,
  statements: [Statement],
  reports: [Contradiction?],
  count: Size,
) -> Bool {
  require count <= statements.size and count <= reports.size

  match step.reason {
    :told(i) => i < count and statements[i] == step.fact and reports[i] is none
    :assumed(_, _) => false
    else => true
  }
}

pub fn Hearing.new() -> Hearing { Hearing { statements: [], reports: [], beliefs: Beliefs() } }

// When statements can't all be true, the earlier ones stand and the new one is set aside.
pub fn Hearing.hear(edit self, statement: Statement) {
  claim @statements == old @statements + [statement]
  claim every i, report in old @reports { @reports[i] == report }
  claim @reports[old @reports.size] is none or identical(@beliefs, old @beliefs)

  report = @beliefs.adopt(Step { fact: statement, reason: :told(@statements.size) })
  @statements.push(statement)
  @reports.push(report)
}

pub fn hear_all(statements: [Statement]) -> Hearing {
  claim result.statements == statements

  var hearing = Hearing()
  for statement in statements { hearing.hear(statement) }
  hearing
}

// Hearing only the first few statements is the same as stopping partway through them all.
proof fn stops_partway(statements: [Statement], count: Size) {
  require count <= statements.size
    and hear_all(statements) returns _
    and hear_all(statements[..count]) returns _
  claim identical(hear_all(statements[..count]), hear_all.given(statements).after(count).hearing)

  prove every i in 0..count + 1 {
    identical(
      hear_all.given(statements[..count]).after(i).hearing,
      hear_all.given(statements).after(i).hearing,
    )
  }
}

// No later statement changes whether an earlier one was reported.
pub proof fn report_is_final(statements: [Statement], index: Size) {
  require index < statements.size
  require hear_all(statements) returns _ and hear_all(statements[..index + 1]) returns _
  claim hear_all(statements[..index + 1]).reports[index] == hear_all(statements).reports[index]

  stops_partway(statements, index + 1)
  prove every i in 0..statements.size + 1 {
    hear_all.given(statements).after(i).hearing.reports.size == i
  }

  prove every i in index + 1..statements.size + 1 {
    hear_all.given(statements).after(i).hearing.reports[index]
      == hear_all.given(statements).after(index + 1).hearing.reports[index]
  }
}

// A statement that was set aside left the beliefs just as it found them.
pub proof fn set_aside_is_ignored(statements: [Statement], index: Size) {
  require index < statements.size and hear_all(statements).reports[index] is not none
  require hear_all(statements[..index]) returns _ and hear_all(statements[..index + 1]) returns _
  claim identical(hear_all(statements[..index + 1]).beliefs, hear_all(statements[..index]).beliefs)

  stops_partway(statements, index)
  report_is_final(statements, index)
}
