// Selects the most valuable set of separate short circles and chains in a graph of offers, so that
// many-way swaps can happen without money.

pub module

import ./src/budget
import ./src/market
import ./src/offer_book
import ./src/plan
import ./src/refusals
import ./src/swap

pub type Market = market.Market
pub type DoneSwap = market.DoneSwap
pub type Limits = market.Limits
pub type Offer = offer_book.Offer
pub type Plan = plan.Plan
pub type Quality = plan.Quality
pub type Swap = swap.Swap
pub type Kind = swap.Kind
pub type Handover = swap.Handover

pub type BadOffer = refusals.BadOffer
pub type Refusal = refusals.Refusal
pub type UnknownPerson = refusals.UnknownPerson
pub type WithdrawnPerson = refusals.WithdrawnPerson
pub type CantTakeBack = refusals.CantTakeBack
pub type NotConfirmed = refusals.NotConfirmed
pub type ConfirmedTooLong = refusals.ConfirmedTooLong
pub type OutOfBudget = budget.OutOfBudget

// The steps that a call may take, unless it's given a budget.
pub const default_budget = budget.default_budget
