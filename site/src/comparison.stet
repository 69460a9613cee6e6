// The layers' staying curves, and how they're being compared.
import ./records
import ./rules/cohorts { cohorts_of }

pub live layers = cohorts_of(records.history)
