# Benefit Arrears Checker

An HTTP service for a legal clinic, on Postgres. It compares appeal awards with an agency's payments,
and finds which months are certainly still underpaid.
