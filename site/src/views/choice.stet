// One of a group of radio buttons, with a line that explains it.
pub view Choice(group: HtmlName, title: Str, detail: Str, is_chosen: Bool, on.choose) {
  <label class="choice">
    <input
      type="radio"
      name={group}
      aria-label={title}
      checked={is_chosen}
      on.change={on.choose()}
    />
    <span>{title}<small>{detail}</small></span>
  </label>
}
