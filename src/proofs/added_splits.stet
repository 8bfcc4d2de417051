// Ties the splits that the finder reports for some choices to those that the rule says stand.
part of added_splits

pub proof fn choices_give_splits(
  offers: [Offer],
  system: Str,
  devices: [Device],
  choices: [Match?],
  split: Split,
) {
  require are_best(offers, system, devices, choices)
  claim is_split(offers, devices, choices, split.offer, split.device)
    == stands(offers, system, devices, split)
}

// The finder has the upload's offers too, but with only live ones chosen, they split nothing.
proof fn upload_is_ignored(trial: Trial, devices: [Device], choices: [Match?], split: Split) {
  require trial.is_of_draft()
  require every choice in choices {
    if choice is some(chosen) { chosen.offer < trial.live_count }
  }

  claim is_split(trial.offers, devices, choices, split.offer, split.device)
    == is_split(trial.live(), devices, choices, split.offer, split.device)
}

proof fn choices_give_added(trial: Trial, system: Str, model: Model, was: [Match?], now: [Match?]) {
  require are_best(trial.live(), system, model.devices, was),
    are_best(trial.offers, system, model.devices, now)
  claim every split: Split {
    if trial.is_of_draft() and model.runs(system) {
      is_added(trial, system, model, split)
        == (is_split(trial.offers, model.devices, now, split.offer, split.device)
          and not is_split(trial.offers, model.devices, was, split.offer, split.device))
    }
  } by {
    // The choices afterward give the splits that would stand.
    choices_give_splits(trial.offers, system, model.devices, now, split)

    // The choices before give those that stand now.
    choices_give_splits(trial.live(), system, model.devices, was, split)

    // That holds though the finder has more offers than are live.
    upload_is_ignored(trial, model.devices, was, split)
  }
}

// A model whose devices all keep their packages gets no new split.
proof fn same_packages_same_splits(trial: Trial, system: Str, model: Model, split: Split) {
  about is_added(trial, system, model, split)
  claim if trial.is_of_draft() and every device in model.devices {
    takeovers.keeps_package(trial, system, device.identifiers)
  } {
    not is_added(trial, system, model, split)
  }
}
