{
  "accounts": {
    "billing": {
      "rotate_after_days": 90,
      "consumers": {
        "preview": {"risk": "low", "runs": "always"},
        "invoices": {"risk": "medium", "runs": "weekly", "owner": "finance"},
        "checkout": {"risk": "critical", "runs": "always", "owner": "payments"}
      }
    }
  }
}
