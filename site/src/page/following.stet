// The family that the viewer is following, whatever the tool.
import ../rules/lineage { Family }

pub var family: Family? = none

pub fn start(chosen: Family) { @family = chosen }

pub fn stop() { @family = none }

pub view FollowingBar() {
  if @family is none { return }

  <div class="following" role="group" aria-label="Following">
    <button
      class="ghost small"
      on.click={
        stop()
        Window.focus("marsh")
      }
    >
      "Stop following"
    </button>
  </div>
}
