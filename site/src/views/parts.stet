// Small pieces that several panels use.
import icons { Icon }
import ../game
import ../paint/colors
import ../rules/money { dollars }
import ../rules/settlement { Split, add_up }
import ../selection

// One line of a <dl class="figures">.
pub view Figure(label: Str, value: Str, ...div) {<div ...><dt>{label}</dt><dd>{value}</dd></div>}

// One entry of a legend.
pub view Key(color: Literal, label: Str, ...span) {
  <span class="key" ...><i style.color={color}></i>{label}</span>
}

// A slider that changes the game. Its slide ends when it's let go, and a run of its keys when it's
// pressed or focused afresh. It may lose the focus with no blur, as when its card is closed.
pub view GameSlider(...input) {
  <input
    type="range"
    on.focus={game.end_slide()}
    on.pointerdown={game.end_slide()}
    on.pointerup={game.end_slide()}
    // A swipe that turns into a scroll has no pointerup.
    on.touchend={game.end_slide()}
    ...
  />
}

// The card that floats over the map, about whatever has been chosen.
pub view Card(title: Str, subtitle: Str, children: view()) {
  <section id="card" class="map-card" aria-label={title}>
    <header id="card-header">
      <hgroup><h2>{title}</h2><p class="muted">{subtitle}</p></hgroup>
      <button class="icon ghost small" aria-label="Close" on.click={selection.close_card()}>
        <Icon name={icons.x}/>
      </button>
    </header>
    children()
  </section>
}

// Some claims, and who pays them. The bar has each of their stages in turn.
pub view SplitFigures(stages: [Split]) {
  live split = add_up(stages)

  <div class="split-bar" aria-hidden="true">
    for index, stage in stages key index {
      <i style.flex-grow="{stage.office}" style.background-color={colors.office}></i>
      <i style.flex-grow="{stage.unpaid}" style.background-color={colors.unpaid}></i>
      <i style.flex-grow="{stage.backer}" style.background-color={colors.backer}></i>
    }
  </div>
  <dl class="figures split-figures">
    <div>
      <dt><Key color={colors.office} label="Paid by you"/></dt><dd>{dollars(@split.office)}</dd>
    </div>
    <div>
      <dt><Key color={colors.backer} label="Paid by your backer"/></dt>
      <dd>{dollars(@split.backer)}</dd>
    </div>
    <div>
      <dt><Key color={colors.unpaid} label="Left unpaid"/></dt><dd>{dollars(@split.unpaid)}</dd>
    </div>
    <Figure class="total" label="All claims" value={dollars(@split.total())}/>
  </dl>
}
