// The search never proposes a broken set, so only this shows the check turning one down.
import ./samples { device, model, offer }

test "the check refuses half a set or a hidden split, and accepts a whole set or none" {
  (gfx_claims, snd_claims, is_accepted) = each(
    ("gpu&a", "hdmi&a dock&a", true),
    ("", "", true),
    ("gpu&a", "dock&a", false),
    ("gpu&a", "hdmi&a", false),
  )

  models = [
    model("os-11", [
      device("gpu", "gpu&a gpu"),
      device("hdmi", "hdmi&a snd"),
      device("dock", "rival dock&a snd"),
    ]),
  ]

  followed = trial_of(gfx_claims, snd_claims)
  made = takeovers.find(followed, models)
  expect follows_draft(followed, trial_of("gpu", "snd"), models, made) == is_accepted
}

fn trial_of(gfx_claims: Str, snd_claims: Str) -> Trial {
  Trial(
    [offer("other", 1, "rival")],
    [offer("gfx", 2, gfx_claims, release: "set"), offer("snd", 2, snd_claims, release: "set")],
  )
}
