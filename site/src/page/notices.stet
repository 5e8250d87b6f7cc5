// The page's warnings and notices. Each is a toast, once there's room for it.
import widgets/toasts { Kind, ToastList }
import ./viewport

data Notice { key number: Int, text: Text, kind: Kind, duration: Duration }

// Those that haven't had their time yet, from the oldest.
var pending: List<Notice> = []
var given = 0

// One that's repeated takes the place of the earlier, and its time starts again.
pub fn show(text: Str, kind: Kind = :info, duration: Duration = 5s) {
  @given += 1
  @pending.retain(notice => notice.text != text)
  @pending.push(Notice { number: @given, text, kind, duration })
}

// The newest answer what was just done, so it's the older ones that wait.
pub view Notices() {
  for notice in @pending[max(@pending.size - viewport.room_for_notices, 0)..] {
    <Showing notice={notice}/>
  }
  <ToastList/>
}

// Only a toast that has a button says when it has gone, and goes when its task is stopped.
// style.css hides that button, since the toast's × does the same.
view Showing(notice: Notice) {
  task wait_until_gone {
    _ = await toasts.show_with_button(
      notice.text,
      "OK",
      kind: notice.kind,
      duration: notice.duration,
    )
    @pending.retain(other => other.number != notice.number)
  }
}
