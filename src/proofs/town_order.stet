// Why the runs' sorted mail, one run after another, is the whole town's in delivery order.
part of tables

proof fn sorts_one_run(mail: [Letter], town: TownDeliveries, plan: Plan, index: Int) {
  require fits_in_a_list(mail), is_town_of(town, plan.runs)
  require lists_town(town, plan.runs), 0 <= index < plan.runs.size
  require mail_of(mail, plan.runs, 0, plan.runs.size) == mail

  spec run = plan.runs[index]
  spec fed = taken(mail, town, plan.scheme.separations, plan.scheme.run_sources.get(index))
  claim is_delivery_order(
    after_tables(fed, town.by_run[index], run.passes),
    mail_of(mail, plan.runs, index, index + 1),
    run.stops(),
  )

  run_gets_its_mail(mail, town, plan, index)
  tables_sort_any_mail(plan, run, fed)
}

spec fn addressed_to(mail: [Letter], stops: [Stop]) -> [Letter] {
  mail.filter(letter => stop_of(letter, stops) >= 0)
}

// True if a letter's index among both lists of stops follows from its index in the one that has it.
spec fn are_numbered_in_turn(first: [Stop], second: [Stop]) -> Bool {
  every letter: Letter {
    (stop_of(letter, first) < 0 or stop_of(letter, second) < 0)
      and stop_of(letter, first + second)
        == if stop_of(letter, second) >= 0 {
          first.size + stop_of(letter, second)
        } else {
          stop_of(letter, first)
        }
  }
}

proof fn mail_for_joined(mail: [Letter], first: [Stop], second: [Stop], index: Int) {
  require are_numbered_in_turn(first, second), index >= 0
  claim mail_for(index, mail, first + second)
    == if index < first.size {
      mail_for(index, mail, first)
    } else {
      mail_for(index - first.size, mail, second)
    }
}

proof fn mail_for_addressed(mail: [Letter], stops: [Stop], index: Int) {
  require index >= 0
  claim mail_for(index, addressed_to(mail, stops), stops) == mail_for(index, mail, stops)
}

proof fn has_none_for(mail: [Letter], stops: [Stop], own: [Stop], index: Int) {
  require index >= 0,
    are_addressed(mail, own),
    are_numbered_in_turn(stops, own) or are_numbered_in_turn(own, stops)
  claim mail_for(index, mail, stops) == []
}

proof fn joins_orders(
  mail: [Letter],
  front: [Letter],
  back: [Letter],
  first: [Stop],
  second: [Stop],
) {
  require are_numbered_in_turn(first, second)
  require is_delivery_order(front, addressed_to(mail, first), first)
  require is_delivery_order(back, addressed_to(mail, second), second)
  claim is_delivery_order(front + back, addressed_to(mail, first + second), first + second)

  prove every index in 0..(first + second).size {
    mail_for(index, front + back, first + second)
      == mail_for(index, addressed_to(mail, first + second), first + second)
  } by {
    mail_for_joined(mail, first, second, index)
    if index < first.size {
      mail_for_addressed(mail, first, index)
      has_none_for(back, first, second, index)
      prove mail_for(index, front + back, first) == mail_for(index, front, first)
    } else {
      mail_for_addressed(mail, second, index - first.size)
      has_none_for(front, second, first, index - first.size)
      prove mail_for(index - first.size, front + back, second)
        == mail_for(index - first.size, back, second)
    }
  }
}

proof fn sorts_first_runs(mail: [Letter], town: TownDeliveries, plan: Plan, count: Int) {
  require fits_in_a_list(mail), is_town_of(town, plan.runs)
  require lists_town(town, plan.runs), 0 <= count <= plan.runs.size
  require mail_of(mail, plan.runs, 0, plan.runs.size) == mail

  spec stops = stops_of(plan.runs[..count])
  claim is_delivery_order(after_runs(mail, town, plan, count), addressed_to(mail, stops), stops)

  if count > 0 {
    (first, run) = (stops_of(plan.runs[..count - 1]), plan.runs[count - 1])
    fed = taken(mail, town, plan.scheme.separations, plan.scheme.run_sources.get(count - 1))
    sorts_first_runs(mail, town, plan, count - 1)
    sorts_one_run(mail, town, plan, count - 1)
    prove every letter: Letter {
      (stop_of(letter, first) < 0 or stop_of(letter, run.stops()) < 0)
        and stop_of(letter, first + run.stops())
          == if stop_of(letter, run.stops()) >= 0 {
            first.size + stop_of(letter, run.stops())
          } else {
            stop_of(letter, first)
          }
    } by {
      has_stop_if_has_run(letter, plan.runs[..count - 1])
    }

    joins_orders(
      mail,
      after_runs(mail, town, plan, count - 1),
      after_tables(fed, town.by_run[count - 1], run.passes),
      first,
      run.stops(),
    )
  }
}
