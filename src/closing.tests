test standing {
  3557, 3557 => "level with par"
  3557, 3675 => "118 behind par"
  3715, 3675 => "40 ahead of par"
  0, 3675    => "3,675 behind par"
}
