// The banks of all the plans that are shown, which the round trips and the figures both list.
import ../rules/bank { Bank }
import ../rules/option { Option }
import ../rules/wording { bank_name }
import ../results

pub data NamedBank { id: Text, name: Text, bank: Bank }

pub live shown = Option.all.flat_map(option => banks_of(option))

fn banks_of(option: Option) -> List<NamedBank> {
  plan = results.plan_for(option) else return []
  List.filled_by(plan.banks.size, i => {
    NamedBank { id: "{option.name}-{i}", name: bank_name(plan, i), bank: plan.banks[i] }
  })
}
