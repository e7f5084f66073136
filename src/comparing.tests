// Compares presentations without running the command. The old client is Northwind, and the new one
// is Bluepeak.
import ./check { Outcome }
import ./deck { Page, Quote }
import ./names { Deals }
import ./phrases { Phrase }
import ./plain_text
import ./samples
import ./standard

pub fn outcome(old_pages: [Page], new_pages: [Page], template: [Page] = []) -> Outcome {
  deals = Deals([Phrase("Northwind")], [Phrase("Bluepeak")])
  check.compare(old_pages, new_pages, deals, standard.of_pages(template))
}

// Returns the stale figures of the first new slide.
pub fn stale_quotes(old_pages: [Page], new_pages: [Page], template: [Page] = []) -> List<Quote> {
  outcome(old_pages, new_pages, template).reviews[0].leftovers
    .filter(found => found.kind is :figure)
    .map(found => found.quote)
}

pub fn stale_figures(old_pages: [Page], new_pages: [Page], template: [Page] = []) -> List<Text> {
  stale_quotes(old_pages, new_pages, template).map(quote => quote.text)
}

// The same for two slides of text. Their titles differ, so the new one counts as edited.
pub fn stale_in_text(old_slide: Str, new_slide: Str, template: Str = "") -> List<Text> {
  stale_figures(
    plain_text.parse_deck("Northwind overview\n\n{old_slide}"),
    plain_text.parse_deck("Bluepeak overview\n\n{new_slide}"),
    plain_text.parse_deck(template),
  )
}

// The same for the XML of .pptx slides.
pub fn stale_in_pptx(old_xml: Str, new_xml: Str, template_xml: Str) -> List<Text> {
  stale_figures(
    samples.slide(samples.paragraph("Northwind overview") + old_xml),
    samples.slide(samples.paragraph("Bluepeak overview") + new_xml),
    samples.slide(template_xml),
  )
}
