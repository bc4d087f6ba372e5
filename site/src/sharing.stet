// A link that holds a whole workload. That goes after the "#", so no server is sent it.
import browser
import codec
import icons { Icon }
import json
import router
import widgets/toasts
import ./plan
import ./workload { Workload, read_workload }

const prefix = "services="

fn fragment_for(workload: Workload) -> Text { prefix + codec.base64_url(json.encode(workload)) }

fn workload_in(code: Str) -> Workload? {
  bytes = try codec.from_base64_exact(code, codec.base64_url_safe)
  read_workload(try bytes.utf8())
}

action copy_link() {
  skip if running

  address = window.location.href
  if await Clipboard.write("{address.cut('#').0}#{fragment_for(plan.workload)}") {
    toasts.show("Copied a link to these services.", kind: :success)
  } else {
    toasts.show("This browser wouldn't copy the link.", kind: :error)
  }
}

pub view ShareButton() {
  task open_link {
    restart on router.fragment()

    fragment = router.fragment()
    code = fragment.strip_prefix(prefix) else return
    if workload_in(code) is some(shared) {
      await plan.offer_workload(shared, "Open the services in this link?")
    } else {
      toasts.show("That link is damaged, so your services are as they were.", kind: :error)
    }

    // Otherwise a reload would open the link again, over any later edits.
    router.replace("#")
  }

  <button class="ghost" on.click={copy_link()}><Icon name={icons.link}/>"Copy link"</button>
}
