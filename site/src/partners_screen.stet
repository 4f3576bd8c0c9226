// Everyone that a collector could swap with, best first.
import avatar { Avatar }
import icons { Icon }
import ../../src/partners { Partner, Stage }
import ./album_layout { AlbumLayout }
import ./swap_parts { SwapSides, SwapSize, why_no_swap }

view PartnersScreen(album_id: Text) at "/albums/{album_id}/partners" in AlbumLayout {
  live everyone = await Server.partners.list(album_id)
  live matched = @everyone.filter(partner => partner.size > 0)
  live unmatched = @everyone.filter(partner => partner.size == 0)

  <title>"Find a swap"</title>
  if @matched.is_empty() {
    <div class="card empty">
      <Icon name={icons.search}/>
      <h2>"No swaps to make yet"</h2>
      <p>
        if @everyone.is_empty() {
          "You're the only collector here. Send your friends the invitation link."
        } else {
          "A swap shows up here as soon as you and someone else each have a spare that the other needs, and no other swap holds them."
        }
      </p>
    </div>
  } else {
    <hgroup>
      <h2>"Your best swap with each collector"</h2>
      <p>
        "Under each sticker is how many spares the whole group has. A rare one shines, since the group has just one spare of it."
      </p>
    </hgroup>
  }
  for partner in @matched { <PartnerCard album_id={album_id} partner={partner}/> }
  if not @unmatched.is_empty() {
    <h2>"Nothing to swap with these yet"</h2>
    <ul class="list unmatched">
      for partner in @unmatched { <UnmatchedRow album_id={album_id} partner={partner}/> }
    </ul>
  }
}

view PartnerCard(album_id: Text, partner: Partner) {
  <div class="card partner">
    <div class="stack">
      <div class="who"><Avatar name={partner.name}/><h2>{partner.name}</h2></div>
      <div class="row">
        <SwapSize size={partner.size}/>
        if partner.rare_count > 0 {
          <span class="badge rare">"{partner.rare_count} rare for you"</span>
        }
      </div>
      if partner.open_swap is some(stage) { <StageLabel stage={stage}/> }
    </div>
    <SwapSides sides={partner.preview} size={partner.size}/>
    <a
      class="button"
      href="/albums/{album_id}/partners/{partner.id}"
      aria-label="See swap with {partner.name}"
    >
      "See swap"<Icon name={icons.chevron_right}/>
    </a>
  </div>
}

view UnmatchedRow(album_id: Text, partner: Partner) {
  has_held = partner.held_count > 0

  <li>
    <Avatar name={partner.name}/>
    <div>
      {partner.name}
      <small>{why_no_swap(partner.could_give, partner.could_get, has_held)}</small>
      if partner.open_swap is some(stage) { <StageLabel stage={stage}/> }
    </div>
    if has_held {
      <a
        class="button small"
        href="/albums/{album_id}/partners/{partner.id}"
        aria-label="See stickers with {partner.name}"
      >
        "See stickers"
      </a>
    }
  </li>
}

view StageLabel(stage: Stage) {
  match stage {
    :waiting_for_you => <span class="status warning">"Waiting for you"</span>
    :waiting_for_them => <span class="status primary">"You've proposed"</span>
    :no_longer_works => <span class="status danger">"Your earlier swap no longer works"</span>
  }
}
