import icons { Icon }

// What the page will do, shown until there's something for it to read.
pub view Welcome() {
  <ol class="sheet stages">
    <Stage
      icon={icons.columns_3}
      title="Columns are recognized"
      from="Points to · Host · Type"
      to="value · name · type"
    />
    <Stage
      icon={icons.at_sign}
      title="Short names are completed"
      from="www"
      to="www.restaurant.com"
    />
    <Stage
      icon={icons.link}
      title="Split text is rejoined"
      from={`"p=MIIBIj" "ANBgkq"`}
      to="p=MIIBIjANBgkq"
    />
    <Stage icon={icons.route} title="Aliases are followed" from="MX → mail → @" to="203.0.113.10"/>
  </ol>
}

view Stage(icon: icons.Drawing, title: Str, from: Str, to: Str) {
  <li>
    <Icon name={icon}/>
    <strong>{title}</strong>
    <code>{from}</code>
    <code class="result">{to}</code>
  </li>
}
