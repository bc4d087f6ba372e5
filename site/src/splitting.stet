// The buttons that move services between the pools.
import worker
import ./catalog { machine_types }
import ./cuts { suggest }
import ./editor
import ./figures { dollars }
import ./plan

var notice = ""

action suggest_split() {
  skip if running

  @notice = "Working out a split…"
  (workload, filters) = (copy plan.workload, copy plan.filters)
  answer = await worker.run(() => suggest(workload, machine_types, filters))

  // A form can't be saved once its service has moved, so what's typed there comes first.
  await until not editor.is_open
  match answer {
    some(:split(next)) => plan.replace_if_unchanged(workload, next)
    some(:cannot_beat(price)) => @notice = "No split found beats {dollars(price)}."
    some(:nothing_passes) => @notice = "No split found passes these filters."
    none => @notice = "The search couldn't be loaded. Try again."
  }
}

// An answer is only good for the list and the filters that it was asked of.
task drop_answer {
  restart on plan.workload, plan.filters

  @notice = if suggest_split.running { "Stopped, as the list or filters changed." } else { "" }
  suggest_split.stop()
}

pub view SplitControls() {
  if plan.workload.services.size < 2 { return }

  <div class="splitting" tabindex="-1">
    <button class="small" aria-busy={suggest_split.running} on.click={suggest_split()}>
      "Suggest a split"
    </button>
    if plan.is_split {
      <button class="small" on.click={plan.change(it => it.use_one_pool())}>"Use one pool"</button>
    }
    <p role="status">{@notice}</p>
  </div>
}
