// A finding, and the stages that it goes through.
import ./checker { Evidence }

pub type Title = Text where not it.is_blank() and it.char_count() <= 200
pub type Prose = Text where not it.is_blank() and it.char_count() <= 20_000

// What a finding says. Its evidence is the example of that number from that run.
pub data Content { title: Title, summary: Prose, run: Text, example: Int, evidence: Evidence }

pub data Vendor { id: Text, name: Text }

pub data Finding { vendor: Vendor, content: Content, revision: Int = 1 }

pub fn Finding.revise(edit self, take content: Content) {
  if content == @content { return }
  @content = content
  @revision += 1
}
