// The errors that a caller can get from a volume.

// Why a call was turned down. A call that's refused changes nothing.
pub table Refusal | message: Str {
  no_such_file    | "there's no such file"
  file_exists     | "the file already exists"
  file_busy       | "the file has requests in progress"
  too_many_files  | "the volume already has the max_files that it was formatted with"
  no_space        | "the device hasn't enough free blocks"
  out_of_range    | "offsets and sizes can't be negative, and a file ends by 2^56 bytes"
  damaged_file    | "the mount couldn't check or clear the file's last block, so the file can't grow"
  too_large       | "a read can't give more than 2^30 bytes"
  past_end        | "a truncate can't make a file longer"
  read_only       | "the volume was mounted read-only"
}

Refusal is Shown {
  fn text(self) -> Text { @message }
}

// Why a format or a mount failed.
pub table StartError | message: Str {
  too_small          | "blocks are under 64 bytes, or the log for max_files leaves none for data"
  not_a_volume       | "the device wasn't formatted, or is too small for any volume"
  corrupt            | "the volume's log is damaged"
  device_failed      | "the device failed every try of a command"
  wrong_size         | "the volume was formatted for another number or size of blocks"
}

StartError is Shown {
  fn text(self) -> Text { @message }
}
