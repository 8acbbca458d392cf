//! The store of valuation histories. history.stet declares it, and says what each function promises.

mod stet;

use std::collections::HashMap;
use std::error::Error;
use stet::{Conflict, TimeDate, Valuation};

struct Entry {
    valued_on: TimeDate,
    value: i64,
    is_medical_only: bool,
    /// Where it was in the list that was loaded, for reporting a conflict.
    position: usize,
}

pub struct Store {
    /// Each claim's entries, sorted by date.
    histories: HashMap<String, Vec<Entry>>,
}

impl Store {
    pub fn values_as_of(&self, claim_ids: &[String], date: &TimeDate) -> Vec<Option<Valuation>> {
        claim_ids.iter().map(|claim_id| self.value_as_of(claim_id, date)).collect()
    }

    fn value_as_of(&self, claim_id: &str, date: &TimeDate) -> Option<Valuation> {
        let history = self.histories.get(claim_id)?;
        let known_by_then = history.partition_point(|entry| entry.valued_on <= *date);
        let &Entry { valued_on, value, is_medical_only, .. } = history[..known_by_then].last()?;
        Some(Valuation { claim_id: claim_id.to_owned(), valued_on, value, is_medical_only })
    }
}

pub fn load(valuations: &[Valuation]) -> Result<Store, Box<dyn Error>> {
    let mut histories: HashMap<String, Vec<Entry>> = HashMap::new();
    for (position, valuation) in valuations.iter().enumerate() {
        let &Valuation { valued_on, value, is_medical_only, .. } = valuation;
        let entry = Entry { valued_on, value, is_medical_only, position };
        histories.entry(valuation.claim_id.clone()).or_default().push(entry);
    }

    for history in histories.values_mut() {
        history.sort_unstable_by_key(|entry| (entry.valued_on, entry.position));
    }

    // A HashMap's order changes from run to run, so the conflict is chosen by its position.
    let conflicts = histories.values().flat_map(|history| conflicts_in(history));
    match conflicts.min_by_key(|conflict| conflict.second) {
        Some(conflict) => Err(conflict.into()),
        None => Ok(Store { histories }),
    }
}

/// Finds, for each day of a sorted history, the first entry that contradicts that day's first.
fn conflicts_in(history: &[Entry]) -> impl Iterator<Item = Conflict> {
    history.chunk_by(|a, b| a.valued_on == b.valued_on).filter_map(|day| {
        let other = day.iter().find(|entry| {
            entry.value != day[0].value || entry.is_medical_only != day[0].is_medical_only
        })?;
        Some(Conflict { first: day[0].position, second: other.position })
    })
}
