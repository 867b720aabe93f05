// Small pieces that several panels use.
import icons { Icon }
import ../selection

// One line of a <dl class="figures">.
pub view Figure(label: Str, value: Str, ...div) {<div ...><dt>{label}</dt><dd>{value}</dd></div>}

// One entry of a legend.
pub view Key(color: Literal, label: Str, ...span) {
  <span class="key" ...><i style.color={color}></i>{label}</span>
}

// The card that floats over the map, about whatever has been chosen.
pub view Card(title: Str, subtitle: Str, children: view()) {
  <section class="map-card" aria-label={title}>
    <header>
      <hgroup><h2>{title}</h2><p class="muted">{subtitle}</p></hgroup>
      <button class="icon ghost small" aria-label="Close" on.click={selection.choose(none)}>
        <Icon name={icons.x}/>
      </button>
    </header>
    children()
  </section>
}
