// What's written beside each edge of a printed piece.
import /src/draft { Draft, Edge }
import /src/pattern { Pattern }
import /src/seam_check
import /src/sewing
import /src/units { typed }
import ./pdf { Font }

pub data Wording { text: Text, font: Font = :regular }

pub fn of_edge(garment: Pattern, drafted: Draft, edge: Edge, size: Size) -> Wording {
  if edge.is_fold { return Wording { text: "PLACE ON FOLD", font: :bold } }
  if drafted.is_crowded(edge) { return Wording { text: "no room for margin" } }
  if drafted.is_short_of_margin(edge) { return Wording { text: "margin stops at the fold" } }
  margin = if edge.margin == 0 { "no margin" } else { "{typed(edge.margin)} mm" }
  index = edge.seam else return Wording { text: margin }
  seam = garment.sewing.seams[index]
  compared = seam_check.compare(garment, seam, size)
  percent = if edge.is_band and seam.percent != 100 { " · {seam.percent}%" } else { "" }
  terms = "{sewing.letter(index)} · {margin}{percent}"
  if not compared.is_flagged { return Wording { text: terms } }
  if not edge.is_band and not seam.is_plain() {
    return Wording { text: "{terms} · check the band!", font: :bold }
  }

  is_longer = (compared.band > compared.wanted) == edge.is_band
  problem = "{typed(compared.mismatch())} mm too {if is_longer { "long" } else { "short" }}"
  Wording { text: "{terms} · {problem}!", font: :bold }
}

// For each part of a band, the name of the piece that it's sewn to.
pub fn partner_names(garment: Pattern, band: Edge) -> List<Text> {
  seam = garment.sewing.seams[band.seam else panic("a band is in a seam")]
  seam.run.map(edge => garment.pieces[garment.spot_of(edge).piece].name)
}
