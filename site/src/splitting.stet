// The buttons that move services between the pools.
import ./plan

pub view SplitControls() {
  if plan.workload.services.size < 2 { return }

  <div class="splitting" tabindex="-1">
    if plan.is_split {
      <button class="small" on.click={plan.change(it => it.use_one_pool())}>"Use one pool"</button>
    }
  </div>
}
