import tasks
import server/scenarios

with scenarios

test "the folder is removed however its work ends, and however long after a cancel" {
  io.make_folders("/tmp")
  (is_canceled, does_fail, delay) = (each(false, true), each(false, true), each(0s, 6s, 1h))
  tasks.limit_waits(if is_canceled { 1s } else { forever }, () => with_folder(folder => {
    io.make_folders("{folder}/root")
    io.save("{folder}/root/note", "draft")
    file_details.chmod("{folder}/root", each(0o700, 0))
    _ = tasks.sleep(2s)
    _ = tasks.uncanceled(forever, () => tasks.sleep(delay))
    if does_fail { fail io.error(folder, :full) }
  })) catch io.Error { reason: :full, .. } {}

  expect io.list_names("/tmp").is_empty()
}
