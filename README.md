# families

Remodels page-level legal review data as documents with attachments. SPEC.md has the brief.
