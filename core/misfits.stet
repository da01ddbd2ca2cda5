// The clean values that don't fit their formats, which is how a wrong format gets noticed.

import json { Json }
import ./allowed { is_misfit }
import ./edits { Record }
import ./formats { Formats }

// The position of a clean record, and a field of it whose value doesn't fit.
pub data Misfit is Json { source: Size, field: Text }

// They're in order of record, and then of that record's fields.
pub fn find_misfits(clean: [Record], formats: Formats) -> List<Misfit> {
  claim every misfit: Misfit {
    result.has(misfit) == is_misfit(misfit.source, misfit.field, clean, formats)
  }

  var misfits = List<Misfit>()
  if formats.is_empty() { return misfits }
  for source, record in clean {
    for field, value in record {
      invariant every misfit: Misfit {
        misfits.has(misfit)
          == (is_misfit(misfit.source, misfit.field, clean, formats)
            and (misfit.source < source or misfit.source == source and not _rest.has(misfit.field)))
      }

      if formats.get(field) is some(format) and not format.fits(value) {
        misfits.push(Misfit { source, field })
      }
    }
  }

  misfits
}
