// The step from a scheme's floors to a plan that serves them all.
part of plan

proof fn each_floor_has_one_bank(block: Block, division: Division, banks: [Bank]) {
  spec scheme = division.scheme

  require division.is_for(block) and scheme != :all_floors
  require banks is [one, other]
    and one.floors == division.routes[0].floors
    and other.floors == division.routes[1].floors

  claim every floor: Int {
    banks.count(bank => bank.floors.has(floor)) == if block.residents_on(floor) > 0 { 1 } else { 0 }
  }

  prove every floor: Int {
    banks[0].floors.has(floor) == (block.residents_on(floor) > 0 and is_meant_for(scheme, 0, floor))
      and banks[1].floors.has(floor)
        == (block.residents_on(floor) > 0 and not is_meant_for(scheme, 0, floor))
  }
}
