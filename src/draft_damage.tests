// The ways that something else can damage a draft while it's being written.
import io

pub type Damage = cut(u8) | lengthen(u8) | overwrite(u8) | flip_bit(u8) | replace

// The folder has to have one draft, which isn't empty.
pub fn Damage.apply(self, folder: Path) {
  name = io.list_names(folder).first_where(name => name.ends_with(".partial"))
    else panic("the draft is still being written")
  path: Path = "{folder}/{name}"
  bytes = io.read(path)
  match self {
    :cut(kept) => io.open_to_write(path).resize(Int(kept) % bytes.size)
    :lengthen(more) => io.open_to_write(path).resize(bytes.size + 1 + Int(more))
    :overwrite(at) => io.open_to_write(path).write_at(Int(at) % bytes.size, "x")
    :flip_bit(bit) => {
      at = Int(bit / 8) % bytes.size
      io.open_to_write(path).write_at(at, [bytes[at] ^ (1 << (bit % 8))])
    }
    :replace => {
      io.rename(path, "moved")
      io.save(path, "x")
    }
  }
}
