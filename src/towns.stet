// How a town is compared with what someone searches for.
import sql { Row }
import text_search
import unicode
import server/db
import ./access

// The text's letters and digits, without case or accents. A search finds a town if its key is part
// of the town's.
pub fn search_key(text: Str) -> Text {
  // The first pass keeps a symbol such as ™ from being spelled out, and the second drops accents.
  bare = letters_and_digits(unicode.nfkd(letters_and_digits(text)))

  // Korean syllables are put back together, or one would find any other that begins like it.
  unicode.nfc(text_search.fold(unicode.fold_full(bare)))
}

fn letters_and_digits(text: Str) -> Text {
  var kept = ""
  for c in text.chars {
    if is_letter_or_digit(c) { kept.push_char(c) }
  }

  kept
}

fn is_letter_or_digit(c: Char) -> Bool {
  // Unicode classes some apostrophes, as in Hawaiʻi, and some blanks as letters.
  is_apostrophe = c is '\u{2b9}'..='\u{2bf}'
  is_blank = unicode.is_default_ignorable(c) or c is '\u{13441}' | '\u{13442}'
  (unicode.is_letter(c) or unicode.category(c) is :decimal_number | :letter_number)
    and not is_apostrophe
    and not is_blank
}

data SavedTown is Row { id: Int, town: Text, town_key: Text }

// Corrects the keys that were saved under another rule, or another version of Unicode. SQL can't
// work one out, so this is run at each start and isn't a migration.
pub fn refresh_keys() { save_keys(find_stale_keys()) }

// Each is returned with the key that it should have.
fn find_stale_keys() -> List<SavedTown> {
  var rekeyed = List<SavedTown>()
  db.each_batch(
    "select id, town, town_key from {access.publishable_applications()} order by id",
    (batch: List<SavedTown>) => {
      for saved in batch {
        town_key = search_key(saved.town)
        if town_key != saved.town_key { rekeyed.push(SavedTown { ..saved, town_key }) }
      }
    },
  )

  rekeyed
}

// Since these were read, another copy may have saved some of them, or corrected a town.
fn save_keys(rekeyed: [SavedTown]) {
  for chunk in rekeyed.chunks(500) {
    db.transaction(tx => {
      for saved in chunk {
        tx.execute("""
          update {access.publishable_applications()} set town_key = {saved.town_key}
          where id = {saved.id} and town = {saved.town} and town_key <> {saved.town_key}
          """)
      }
    })
  }
}
