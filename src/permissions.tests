test writable_mode {
  0o444, 0o755, true  => 0o644
  0o040, 0o755, true  => 0o640
  0o440, 0o2770, true => 0o660
  0o440, 0o770, false => 0o640
  0o400, 0o777, true  => 0o600
  0o444, 0o777, true  => 0o666
  0o444, 0o1777, true => 0o644
}
